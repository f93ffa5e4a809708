BEGIN:VCALENDAR
VERSION:2.0
PRODID:-//bumped//demo//EN
BEGIN:VEVENT
UID:staff@example.com
SUMMARY:Staff meeting
DTSTART;TZID=America/New_York:20261102T090000
DTEND;TZID=America/New_York:20261102T100000
ORGANIZER:mailto:maria@example.com
ATTENDEE;CN=Omar Haddad:mailto:omar@example.com
ATTENDEE;CN=Priya Nair:mailto:priya@example.com
RRULE:FREQ=WEEKLY;COUNT=8
END:VEVENT
BEGIN:VEVENT
UID:lunch@example.com
SUMMARY:Lunch
DTSTART;TZID=America/New_York:20261102T120000
DTEND;TZID=America/New_York:20261102T130000
RRULE:FREQ=WEEKLY;BYDAY=MO,TU,WE,TH,FR
END:VEVENT
BEGIN:VEVENT
UID:board@example.com
SUMMARY:Board call
DTSTART;TZID=America/New_York:20261105T090000
DTEND;TZID=America/New_York:20261105T100000
ORGANIZER:mailto:maria@example.com
ATTENDEE;CN=Ruth Stein:mailto:ruth@example.com
CATEGORIES:Fixed
END:VEVENT
BEGIN:VEVENT
UID:vendor@example.com
SUMMARY:Vendor intro
DTSTART;TZID=America/New_York:20261105T110000
DTEND;TZID=America/New_York:20261105T120000
ORGANIZER:mailto:maria@example.com
ATTENDEE;CN=Tom Weber:mailto:tom@example.com
END:VEVENT
BEGIN:VEVENT
UID:budget@example.com
SUMMARY:Budget review
DTSTART;TZID=America/New_York:20261102T150000
DTEND;TZID=America/New_York:20261102T160000
ORGANIZER:mailto:maria@example.com
ATTENDEE;CN=Dana Lee:mailto:dana@example.com
END:VEVENT
BEGIN:VEVENT
UID:career@example.com
SUMMARY:Career chat
DTSTART;TZID=America/New_York:20261103T150000
DTEND;TZID=America/New_York:20261103T153000
ORGANIZER:mailto:maria@example.com
ATTENDEE;CN=Eli Park:mailto:eli@example.com
END:VEVENT
END:VCALENDAR
