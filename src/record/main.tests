test is_owned_by {
  "Name:\tsh\nUid:\t1000\t1000\t1000\t1000\n", 1000 => true
  "Name:\tsh\nUid:\t1001\t1001\t1001\t1001\n", 0    => false
  "Name:\tsudo\nUid:\t1000\t0\t0\t0\n", 1000        => false
  "Name:\tsh\n", 1000                               => false
}

test is_intact {
  ""                   => true
  "A=1\0B=\0"          => true
  "A=1\0B=2"           => false
  "worker process\0\0" => false
  "\0\0\0"             => false
}
