test duration {
  0         => "0s"
  40        => "40ms"
  70_000    => "1m10s"
  72_500    => "1m12.5s"
  120_000   => "2m"
  3_600_000 => "1h"
}
