const maize = "gauges=kitui,mutomo,ikutha sowing=2026-03-01..2026-04-15 start=20.0/3 no-start=100 "
  + "wet=2.5 stages=sprouting:20:10:30,growing:30:30:0,flowering:25:8:70 cutoff=2026-06-30"

fn parse_text(text: Str) -> Terms? { parse(text.words().list()) }

test "terms are written as they were read" {
  agreed = parse_text(maize) else panic("they're valid")
  expect agreed.gauge == "kitui" and agreed.backups == ["mutomo", "ikutha"]
  expect agreed.cover.planting == Planting { window: 46, rain: 200, days: 3 }
  expect agreed.cover.wet_day == 25 and agreed.cover.days() == 121
  expect agreed.cover.stages[2] == Stage { name: "flowering", days: 25, spell: 8, relief: 70 }
  expect write(agreed) == maize
  expect parse_text(maize.replace("20.0/3", "20/3")) == agreed
}

test "backup-min is written only if it was agreed" {
  expect parse_text(maize) is some(plain) and plain.backup_min is none
  percent = each(1, 25, 100)
  agreed = parse_text("{maize} backup-min={percent}") else panic("they're valid")
  expect agreed.backup_min == percent and write(agreed) == "{maize} backup-min={percent}"
}

test "terms that make no sense are refused" {
  (good, bad) = each(
    ("ikutha", "kitui"),
    ("ikutha", "mutomo"),
    ("kitui,mutomo,ikutha", ""),
    ("ikutha", "a,b,c,d,e,f,g,h"),
    ("2026-04-15", "2026-02-28"),
    ("2026-03-01", "2025-03-01"),
    ("20.0/3", "20.0/0"),
    ("20.0/3", "20.0"),
    ("wet=2.5", "wet=0"),
    ("wet=2.5", "wet=2.55"),
    ("wet=2.5 ", ""),
    ("no-start=100", "no-start=101"),
    ("25:8:70", "25:26:70"),
    ("25:8:70", "25:0:70"),
    ("25:8:70", "25:8:71"),
    ("growing", "sprouting"),
    ("growing:30:30:0", "a:1:1:0,b:1:1:0,c:1:1:0,d:1:1:0,e:1:1:0,f:1:1:0,g:1:1:0"),
    ("2026-06-30", "2026-06-29"),
  )
  expect parse_text(maize.replace(good, bad)) is none
}

test "damaged terms are refused, or else are read back the same" (at: u8, byte: u8) {
  var bytes = concat([maize, each("", " backup-min=25")])
  bytes[Int(at) % bytes.size] = byte
  if parse_text(bytes.utf8_lossy()) is some(agreed) { expect parse_text(write(agreed)) == agreed }
}
