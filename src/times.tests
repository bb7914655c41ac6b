import sim
import time
import ./helpers { blamed_given, v }
import ./quotations { DifferingVariable }

test without_times {
  "2027-01-06T01:46:40+00:00,ERROR,disk_full" => "#,ERROR,disk_full"
  "2027-01-06T01:46:40+00:00:24"              => "#:24"
  "2027-01-06T01:46:40-1205"                  => "#-1205"
  "2027-01-06T01:46:40,1205,deadlock"         => "#,1205,deadlock"
  "2027-01-06T01:46:40,404,gone"              => "#,404,gone"
  "[01:46:40,123] gone"                       => "[#,#] gone"
  "01:46:40EIO"                               => "#EIO"
  "job:4982:01:46:40:24"                      => "job:4982:#:24"
  "up 123:45:56"                              => "up #"
  "out-2027-01-06-0146.log"                   => "out-#-#.log"
  "out-2027-01-06-13.log"                     => "out-#-13.log"
  "01:46:40.3xQbZr"                           => "#.3xQbZr"
  "20270106014640+0100:EIO"                   => "#:EIO"
  "ERROR,24,150ms"                            => "ERROR,24,#"
  "after  1,234 ms."                          => "after # ms."
  "copied, 0,000123 s, 5 kB"                  => "copied, # s, 5 kB"
  "error 13 sec=krb5"                         => "error 13 sec=krb5"
  "error 13 s.txt"                            => "error 13 s.txt"
  "/tmp/tmp.Xy3s"                             => "/tmp/tmp.Xy3s"
  "/tmp/tmpab_cd_3s"                          => "/tmp/tmpab_cd_3s"
  "850µs,12us"                                => "#,#"
  "Wed Jan  6 01:46:40 XYZ 2027 2002"         => "# 2002"
  "Wed Jan  6 01:46:40 ERROR 2002"            => "Wed # ERROR 2002"
  "Wed Jan  6 01:46:40 1205"                  => "Wed # 1205"
  "Wed Jan 06 01:46:40 GMT+01:00 2027"        => "#"
  "Wed Jan  6 01:46:40 20270"                 => "Wed # 20270"
  "Wed_Jan__6_01:46:40_UTC_2027.log"          => "#.log"
  "Wed, 6 Jan 2027 01:46:40 GMT EIO"          => "# EIO"
  "Jan  6 01:46:40 CAT 2002"                  => "# CAT 2002"
  "2027-01-06 01:46:40 ESTALE"                => "# ESTALE"
  "2027-01-06 01:46:40 UTC -11"               => "# -11"
  "2027-01-06 01:46:40 +0000 -11"             => "# -11"
  "2027-01-06 01:46:40 EST -0500"             => "#"
  "2027-01-06 01:46:40 GMT+01:00"             => "#"
  "2027-01-06T01:46:40 America/New_York"      => "#"
  "é01:46:40é9"                               => "é#é9"
}

test without_bare_times {
  "backup1799200000.tar" => "backup#.tar"
  "1799200000.25:24"     => "#:24"
  "took_3s"              => "took_#"
  "error 179920000"      => "error 179920000"
}

test "a line without digits is kept" (line: Text) {
  words = line.words().filter(word => not word.bytes.any(byte => byte.is_digit())).join(" ")
  expect without_times(words) == words
}

data Zone { name: Text, minutes: Int }

const zones = [
  Zone { name: "UTC", minutes: 0 },
  Zone { name: "EST", minutes: -300 },
  Zone { name: "NST", minutes: -210 },
  Zone { name: "-03", minutes: -180 },
  Zone { name: "-11", minutes: -660 },
  Zone { name: "CEST", minutes: 120 },
  Zone { name: "+0545", minutes: 345 },
  Zone { name: "ChST", minutes: 600 },
  Zone { name: "+14", minutes: 840 },
]

// These are README.md's forms of stamps, as date would be given them.
const stamp_forms: List<Text> = [
  "%a %b %e %T %Z %Y", "%a %b %e %r %Z %Y", "%a %b %e %T %Y", "%a %b %e %r %Y",
  "%a, %d %b %Y %T %z", "%b %e %T", "%d/%b/%Y:%T %z",
  "%F %T", "%F %T %Z", "%F %T %z", "%F %T %:z", "%F %T%z", "%F %T%:z", "%F %T %z %Z",
  "%F %T.250 %Z", "%F %T,250 %z",
]

fn stamp(form: Str, seconds: Int, zone: Zone) -> Text {
  local = seconds + zone.minutes * 60
  iso = time.format(Moment.from_seconds(local))
  (year, month, day, clock) = (iso[..4], iso[5..7], iso[8..10], iso[11..19])
  month_at = 3 * ((month.to_int() else panic("it's a number")) - 1)
  weekday_at = 3 * (local / 86400 % 7)
  hour = local / 3600 % 24
  hours = "{if zone.minutes < 0 { "-" } else { "+" }}{(zone.minutes.abs() / 60).zero_pad(2)}"
  minutes = (zone.minutes.abs() % 60).zero_pad(2)
  form
    .replace("%a", "ThuFriSatSunMonTueWed"[weekday_at..weekday_at + 3])
    .replace("%b", "JanFebMarAprMayJunJulAugSepOctNovDec"[month_at..month_at + 3])
    .replace("%d", day)
    .replace("%e", day.trim_prefix("0").pad_start(2))
    .replace("%Y", year)
    .replace("%F", iso[..10])
    .replace("%T", clock)
    .replace(
      "%r",
      "{((hour + 11) % 12 + 1).zero_pad(2)}{clock[2..]} {if hour < 12 { "AM" } else { "PM" }}",
    )
    .replace("%z", "{hours}{minutes}")
    .replace("%:z", "{hours}:{minutes}")
    .replace("%Z", zone.name)
}

type Seconds = Int where 86400 <= it <= 20_000_000_000

// At the turn of 2027 in UTC, two zones are on different days, months and years.
const new_year = 1798761600

test "a difference that only changes a stamp is never blamed" (seconds: Seconds) {
  layout = sim.one_of(["STAMP: no password", "[STAMP] no password", `{"at":"STAMP"}`, "EIO STAMP"])
  moment = sim.one_of([seconds, new_year])
  (here, there) = (sim.one_of(zones), sim.one_of(zones))
  variables = [DifferingVariable { name: "V1", working: here.name, failing: there.name }]
  for form in stamp_forms {
    working = layout.replace("STAMP", stamp(form, moment, here))
    failing = layout.replace("STAMP", stamp(form, moment, there))
    expect blamed_given(working, failing, variables) == [v(0)]
  }
}

test "any other word or number beside a stamp counts" {
  text = stamp(each(stamp_forms), new_year, each(zones))
  layout = each("{text} WHY", "{text} WHY on write", "{text},WHY,write", "WHY {text}")
  for (error, other) in [
    ("EIO", "EPERM"),
    ("ESTALE", "ESTRPIPE"),
    ("GET", "PUT"),
    ("1205", "1213"),
    ("2002", "2013"),
    ("24", "13"),
    ("404", "500"),
    ("-13", "-24"),
    ("-1205", "-1213"),
  ] {
    expect blamed_given(layout.replace("WHY", error), layout.replace("WHY", other)) == [v(0), v(1)]
  }
}
