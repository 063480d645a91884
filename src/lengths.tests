test length_text {
  0.0        => "0 cm"
  0.49999    => "0.4 cm"
  1.99       => "1.9 cm"
  24.9999999 => "25 cm"
  100.05     => "100 cm"
}
