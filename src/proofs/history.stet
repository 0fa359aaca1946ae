part of history

proof fn a_name_has_no_space(name: Text) {
  require weights.is_version_name(name)
  claim not name.bytes.has(' ')

  if name.bytes.find(' ') is some(at) {
    utf8_chars_cut(name, at)
    utf8_chars_cut(name.bytes[at..], 1)
    prove utf8_chars(name.bytes[at..][..1]) == [32]
    prove utf8_chars(name).has(32)
  }
}

proof fn an_entry_reads_back(entry: Entry) {
  require entry.step >= 1 and weights.is_version_name(entry.version)
  claim spells_entry(word_for(entry), entry) and not word_for(entry).has(' ')

  number_reads_back(entry.step, 0)
  a_name_has_no_space(entry.version)
  cut_join(signed_decimal(entry.step), '=', entry.version)
}

spec fn word_for(entry: Entry) -> [u8] { signed_decimal(entry.step) + ['='] + entry.version }
