test share_of {
  0, 100  => 0
  9, 10   => 0
  10, 10  => 1
  60, 99  => 59
  60, 100 => 60
}
