// Words that only the proofs about scripts use.

part of langtag

// Its script could be written into its tag.
spec fn Meaning.is_well_formed(self) -> Bool {
  @tag.is_well_formed()
    and if @script is some(script) { @tag.language is not none and is_script(script) } else { true }
}

// The map holds just what the entries say, and no entry is overruled.
spec fn Aliases.agree(self, entries: [(Str, Str)], scripts: DefaultScripts) -> Bool {
  (every key, script in scripts { key.0 is not none and is_script(script) })
    and (every key: (Text?, Text?) { scripts.get(key) == @listed_default(entries, key.0, key.1) })
    and every entry in entries {
      @settled_side(entry.0) is some(key)
        and @script_named(entry) is some(script)
        and (key.named_script == script
          or (key.named_script is none
            and key.tag.script is none
            and scripts.get((key.tag.language, key.tag.region)) == script))
    }
}
