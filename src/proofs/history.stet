part of history

proof fn a_name_has_no_space(name: Text) {
  require weights.is_version_name(name)
  claim not name.bytes.has(' ')
}

proof fn an_entry_reads_back(entry: Entry) {
  require entry.step >= 1 and weights.is_version_name(entry.version)
  claim spells_entry(word_for(entry), entry) and not word_for(entry).has(' ')

  a_name_has_no_space(entry.version)
}

spec fn word_for(entry: Entry) -> [u8] { signed_decimal(entry.step) + ['='] + entry.version }
