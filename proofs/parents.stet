// Lemmas for the claims about parents.

part of langtag

proof fn parents_change_no_first_script(
  tables: Tables,
  plain: Tables,
  tags: [Tag],
  language: Text?,
) {
  require tables.adds_parents_to(plain)

  claim tables.first_script(tags, language) == plain.first_script(tags, language)

  if not tags.is_empty() {
    parents_change_no_first_script(tables, plain, tags[..tags.size - 1], language)
  }
}
