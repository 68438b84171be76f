test rest_after {
  1s, 10s  => 9s
  8s, 10s  => 8s
  30s, 10s => 30s
}
