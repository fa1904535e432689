// Lemmas for the claims about parents.

part of langtag

proof fn groups_add_up(steps: [Step], groups: Map<Text?, List<Step>>) {
  require every step in steps { groups.has(step.language) }
  require every language, group in groups {
    identical(group, steps.filter(step => step.language == language))
  }

  claim groups.entry_list().sum(group => group.value.size) == steps.size

  sum_by_groups(steps, step => step.language, groups, _ => 1)
  prove steps.sum(_ => 1) == steps.size
  prove every group in groups.entry_list() { group.value.sum(_ => 1) == group.value.size }
  sum_same(groups.entry_list(), group => group.value.sum(_ => 1), group => group.value.size)
}
