test is_piece {
  "", "advice: retrying attempt=4208989"                       => true
  "advice: retrying attempt=", "advice: retrying attempt=7"    => true
  "      ing attempt=4208990", "advice: retrying attempt=7"    => true
  "advice: retrying attempt=7", "advice: retrying attempt=70"  => false
  "advice: retrying attempt=7", "  advice: retrying attempt=7" => false
  "advice:      ing attempt=7", "advice: retrying attempt=7"   => false
  "advice: idleying attempt=7", "advice: retrying attempt=7"   => false
}
