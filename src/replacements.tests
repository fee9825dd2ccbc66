fn named(name: Str) -> Probe { Probe.read(name) else panic("that's a probe") }

test "the latest replacement counts, in whatever order and time zone it was written" {
  record = parse("""
    time,probe,note
    2026-05-02T09:30:00+09:30, CHT3 ,chafed lead
    2026-01-01T00:00:00Z,cht3,
    2026-08-01T00:00:00Z,egt3,
    """)
  expect last_replaced(record, named("cht3")).map(time => "{time}") == "2026-05-02T00:00:00.000Z"
  expect last_replaced(record, named("cht1")) is none
}

test "a replacement has to name a probe, and a time that can't be mistaken" {
  row = each(
    "2026-05-02T00:00:00Z,cht",
    "2026-05-02T00:00:00Z,rpm",
    "2026-05-02,cht1",
    "2026-05-02T09:00:00,cht1",
  )
  expect parse("time,probe\n{row}\n") fails csv.RecordError { .. }
}
