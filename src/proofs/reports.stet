// The lemmas by which the reports are proved.
part of reports

proof fn copies_add_up(lines: [VersionReport], sittings: [SittingReport]) {
  require lines.all_distinct(line => line.version)
  require every line in lines {
    line.copies == sittings.count(sitting => sitting.version == line.version)
  }

  claim lines.sum(line => line.copies)
    == sittings.count(sitting => lists_version(lines, sitting.version))

  if lines.last() is some(last) {
    rest = lines[..lines.size - 1]
    copies_add_up(rest, sittings)
  }
}
