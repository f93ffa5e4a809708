// Ledgers that older builds saved.
import server/scenarios
import ../main { news, open_old_ledger, output, refusal, sync, with_tool, write_export }
import ./events { Event, block, budget, hiring, meeting }
import ./scenes { standing_numbers }

// Saved before overlaps were noted, after an export of 2 February 2026. It took #1 as held, though
// that had been booked over. On the 3rd, #2 and #4 had their times to themselves, and #3 was in
// lunch.
const first_version_ledger = """
  ghzf8PKEvxCbQ7JItdaCm0W3yWFPY2VvQGV4YW1wbGUuY29tYIPYExskfLQbgNalA2XA32vArVHAbq7A4jzAnxIb
  gGLuAQNDVVRDg0wR5OAM6KQGNAeWEuRjVr+kzerpYIZsLc5A7YZ5oK2mwKtGQnVkZ2V0AACCCrqs9EFh4KECOQXf
  MFBkYW5hQGV4YW1wbGUuY29tRERhbmGCJB/0YR4A7IwbwUkGHgBI+UTASQbgAMAPoAFghmwtzkDthnmgrabAq0ZI
  aXJpbmcAAIIKuqz0QWLgoQI5Bd8wT2VsaUBleGFtcGxlLmNvbUNFbGmCJB/0YR4ArDtX6UkGHgAIqIDoSQbgAMA9
  +wFghmwtzkDthnmgrabAq0RDaGF0AACCCrqs9EFj4KECOQXfME9mYXlAZXhhbXBsZS5jb21DRmF5giQf9GEeAPRi
  BOtJBh4AUM8t6kkG4ADAPfsBYIZsLc5A7YZ5oK2mwKtFTGVnYWwAAYIKuqz0QWTgoQI5Bd8wT2d1c0BleGFtcGxl
  LmNvbUNHdXOCJB/0YR4APIqx7EkGHgCY9trrSQbgAMA9+wEeAEAMAcxJBqICbC3Aq0VMdW5jaIIkH/RhHgD0YgTr
  SQYeAFDPLepJBkVMZWdhbIIkH/RhHgA8irHsSQYeAJj22utJBg==
  """

test "an old ledger keeps what was held, and knows what its last export showed" with scenarios {
  with_tool(() => {
    open_old_ledger(first_version_ledger)
    expect output("--now 2026-02-02T12:00 suggest") == "No meeting needs a new time."
    events: List<Event> = [
      budget("2026-02-01 10:00"),
      block("Crisis", "2026-02-01 10:00"),
      hiring("2026-02-03 10:00"),
      meeting("c", "Chat", "Fay", "2026-02-03 12:00"),
      meeting("d", "Legal", "Gus", "2026-02-03 14:00").run_by("Gus"),
      block("Offsite", "2026-02-03 09:00", 8h),
    ]
    expect sync("2026-02-04 00:00", events) == """
      #2 Hiring, with Eli
        Not known to have been held on Tue 3 Feb 10:00-11:00: something was booked over it.
      #4 Legal, with Gus
        Not known to have been held on Tue 3 Feb 14:00-15:00: something was booked over it.
      Export of Wed 4 Feb 00:00: 0 new meetings, 2 owed.
      """
    expect output("show {each(1, 3)}").ends_with("Now held, never bumped.")
  })
}

// Saved before SEQUENCE was kept, after an export of 1 February 2026 that moved #1 from the 3rd to
// the 4th, with SEQUENCE 5.
const ledger_with_no_sequences = """
  ghzf8PKEvxCbQ7JItdaCm0W3yWFPY2VvQGV4YW1wbGUuY29tYIPYExskfLQbgNalA2XA32vArVHAbq7A4jzAnxIb
  gGLuAQNDVVRDhAAATBHk4AzoAqEJNAeWEuAi5GNWv6TN4unq6f/8oQRhCrgV5j+tpoIkH/RhHgAME3X9SQYeAGh/
  nvxJBoIkH/RhHgCsO1fpSQYeAAiogOhJBgChAjkF3zBQZGFuYUBleGFtcGxlLmNvbUREYW5hhmwtzkDthnmgrabA
  q0ZCdWRnZXQAAIIKuqz0QWHgoQI5Bd8wUGRhbmFAZXhhbXBsZS5jb21ERGFuYYIkH/RhHgAME3X9SQYeAGh/nvxJ
  BusCAAiogOhJBgAAaH+e/EkGAOAAwLP8QAEAHgCkZW6/SQZg
  """

test "an old ledger keeps its bumps, and has no SEQUENCE to compare until its next sync"
    with scenarios {
  with_tool(() => {
    open_old_ledger(ledger_with_no_sequences)
    write_export("copy.ics", [budget("2026-02-03 10:00").edition(-1)])
    write_export("same.ics", [budget("2026-02-04 10:00").edition(5)])
    expect output("--now 2026-02-02 sync copy.ics --dry-run").contains("10:00: not a bump.")
    expect output("--now 2026-02-02 sync same.ics").starts_with("Export of")
    expect refusal("--now 2026-02-02 sync copy.ics").contains("looks older")
    expect output("show 1").ends_with("bumped once.")
  })
}

// Saved before series were kept, after an export of 18 February 2026. Of a series of three, #1 was
// skipped, #2 was recreated as a single event and then deleted, and #3 was held.
const ledger_with_no_series = """
  ghzf8PKEvxCbQ7JItdaCm0W3yWFPY2VvQGV4YW1wbGUuY29tYIPYExskfLQbgNalA2XA32vArVHAbq7A4jzAnxIbgGLuAQND
  VVRDhAAATBHk4AzoAqMJNAeWEuAi5GNWv6TN4unq6f/8oQRhCrgV5j+tpuCCJB/0YR4ArDtX6UkGHgAIqIDoSQYAoQI5Bd8w
  T3NhbUBleGFtcGxlLmNvbUNTYW2IbC3OQO2Gtpd5oK2mwKsr00MxOjEAAOCCCrqs9ENzYW0eAAiogOhJBqECOQXfME9zYW1A
  ZXhhbXBsZS5jb21DU2FtgiQf9GEeAKw7V+lJBh4ACKiA6EkGAOsBAAiogOhJBgDgAMCz/EAAAKIEYQq4FeY/raaCJB/0YR4A
  rPZFikoGHgAIY2+JSgaCJB/0YR4ATB8odkoGHgCoi1F1SgYAoQI5Bd8wT3NhbUBleGFtcGxlLmNvbUNTYW3ggiQf9GEeAKz2
  RYpKBh4ACGNviUoGAKECOQXfME9zYW1AZXhhbXBsZS5jb21DU2FtiGwtzkDthraXeaCtpsCrK9NDMToxAADgggq6rPRBeOCh
  AjkF3zBPc2FtQGV4YW1wbGUuY29tQ1NhbYIkH/RhHgCs9kWKSgYeAAhjb4lKBgDrAgCoi1F1SgYAAAhjb4lKBgDgAMCz/EAA
  AGCIbC3OQO2Gtpd5oK2mwKsr00MxOjEAAOCCCrqs9ENzYW0eAEhvIgJLBqECOQXfME9zYW1AZXhhbXBsZS5jb21DU2FtgiQf
  9GEeAOwC+QJLBh4ASG8iAksGAOsBAEhvIgJLBgDgAMAPoEABAB4AQILeDUsGYA==
  """

test "an old ledger opens unmarked, with each meeting in its present event's series"
    with scenarios {
  with_tool(() => {
    open_old_ledger(ledger_with_no_series)
    expect standing_numbers(3) == []
    expect refusal("standing 2").contains("isn't in a series")
    _ = output("standing 3")
    expect standing_numbers(3) == [1, 3]
  })
}

// Saved while guests with no email address were one person, after an export of 2 March 2026. Ann's
// #1 had been put off to the 4th. #2 is with Eli and Bo, but only Eli was kept.
const ledger_with_no_names = """
  ghzf8PKEvxCbQ7JItdaCm0W3yWFPY2VvQGV4YW1wbGUuY29tYIPYExskfLQbgNalA2XA32vArVHAbq7A4jzAnxIbgGLuAQND
  VVRDhgAATBFPNYt65OAM6AOiCzQHlhLgIso05GNznVa/pM3i6erp//yhBGEKuBXmP62mgiQf9GEeAIyhuDBMBh4A6A3iL0wG
  giQf9GEeACzKmhxMBh4AiDbEG0wGAKECOQXfME5pbnZhbGlkOm5vbWFpbENBbm6IbC3OQO2Gtpd5oK2mwKsr00lJbnRlcnZp
  ZXcAAOCCCrqs9EFh4KECOQXfME5pbnZhbGlkOm5vbWFpbENBbm6CJB/0YR4AjKG4MEwGHgDoDeIvTAYA6wIAiDbEG0wGAADo
  DeIvTAYAAODgAMCz/EABAGCIbC3OQO2Gtpd5oK2mwKsr00VQYW5lbAAA4IIKuqz0QWLgoQI5Bd8wTmludmFsaWQ6bm9tYWls
  Q0VsaYIkH/RhHgDseNZETAYeAEjl/0NMBgDrAQBI5f9DTAYAAODgAMA9+0ABAGBgHgDgN/kFTAZg
  """

test "an old ledger's guests with no email address keep their meetings and bumps" with scenarios {
  with_tool(() => {
    open_old_ledger(ledger_with_no_names)
    panel = meeting(each("b", "c"), "Panel", "Eli Bo", "2026-03-05 10:00").with_no_email()
    expect news("2026-03-02 08:00", [
      meeting("a", "Interview", "Ann", "2026-03-04 10:00").with_no_email(),
      panel,
    ]) == ""
    _ = sync("2026-03-02 08:00", [])
    expect output("people") == """
      Guest  Address         Bumps  Own moves  Owed
      Ann    invalid:nomail      2          0  #1
      Bo     invalid:nomail      1          0  #2
      Eli    invalid:nomail      1          0  #2
      """
  })
}
