test without_times {
  "2027-01-06T01:46:40+00:00,ERROR,disk_full" => "#,ERROR,disk_full"
  "2027-01-06T01:46:40+00:00:24"              => "#:24"
  "2027-01-06T01:46:40-1205"                  => "#-1205"
  "2027-01-06T01:46:40,1205,deadlock"         => "#,1205,deadlock"
  "2027-01-06T01:46:40,404,gone"              => "#,404,gone"
  "[01:46:40,123] gone"                       => "[#,#] gone"
  "01:46:40EIO"                               => "#EIO"
  "job:4982:01:46:40:24"                      => "job:4982:#:24"
  "up 123:45:56"                              => "up #"
  "out-2027-01-06-0146.log"                   => "out-#-#.log"
  "out-2027-01-06-13.log"                     => "out-#-13.log"
  "01:46:40.3xQbZr"                           => "#.3xQbZr"
  "20270106014640+0100:EIO"                   => "#:EIO"
  "ERROR,24,150ms"                            => "ERROR,24,#"
  "after  1,234 ms."                          => "after # ms."
  "copied, 0,000123 s, 5 kB"                  => "copied, # s, 5 kB"
  "error 13 sec=krb5"                         => "error 13 sec=krb5"
  "error 13 s.txt"                            => "error 13 s.txt"
  "/tmp/tmp.Xy3s"                             => "/tmp/tmp.Xy3s"
  "/tmp/tmpab_cd_3s"                          => "/tmp/tmpab_cd_3s"
  "850µs,12us"                                => "#,#"
  "Wed Jan  6 01:46:40 XYZ 2027 2002"         => "# 2002"
  "Wed Jan  6 01:46:40 ERROR 2002"            => "Wed # ERROR 2002"
  "Wed Jan  6 01:46:40 1205"                  => "Wed # 1205"
  "Wed Jan 06 01:46:40 GMT+01:00 2027"        => "#"
  "Wed Jan  6 01:46:40 20270"                 => "Wed # 20270"
  "Wed_Jan__6_01:46:40_UTC_2027.log"          => "#.log"
  "Wed, 6 Jan 2027 01:46:40 GMT EIO"          => "# EIO"
  "Jan  6 01:46:40 CAT 2002"                  => "# CAT 2002"
  "2027-01-06 01:46:40 ESTALE"                => "# ESTALE"
  "2027-01-06 01:46:40 UTC -11"               => "# -11"
  "2027-01-06 01:46:40 +0000 -11"             => "# -11"
  "2027-01-06 01:46:40 EST -0500"             => "#"
  "2027-01-06 01:46:40 GMT+01:00"             => "#"
  "2027-01-06T01:46:40 America/New_York"      => "#"
  "é01:46:40é9"                               => "é#é9"
}

test without_bare_times {
  "backup1799200000.tar" => "backup#.tar"
  "1799200000.25:24"     => "#:24"
  "took_3s"              => "took_#"
  "error 179920000"      => "error 179920000"
}

test "a line without digits is kept" (line: Text) {
  words = line.words().filter(word => not word.bytes.any(byte => byte.is_digit())).join(" ")
  expect without_times(words) == words
}
