// Running orders whose heading says how their lengths are written.
import ./reading/paste
import ./the_show { figures, orders }

test "a length is read as its heading says" {
  (unit, demo, countdown) =
    each(("h:mm", "0:12", "0:10"), ("h:mm", "0:12:00", "0:10:00"), ("m:ss", "12:00", "10:00"))
  moments = """
    Time, Product, Kind, Duration ({unit})
    8:52, Mop, demo, {demo}
    9:04, Quilt, countdown, {countdown}
    """
  expect figures(paste.parse(moments, orders("Time, Product", _ => "@time, @name")))[..3]
    == ["92 = 90 + 2", "Demonstrations 6.7", "Countdowns 1.0"]
}

test "an hour's sellout doesn't end after a minute" {
  moments = """
    Time, Product, Kind, Duration (h:mm)
    9:00, Mop, demo
    9:04, Quilt, sold out, 1:00
    9:04, Quilt, countdown
    9:08, end
    """
  mops = orders("Time, Product", line => if line.product == "Mop" { "@time, Mop" } else { "" })
  expect figures(paste.parse(moments, mops))[..3]
    == ["82 = 80 + 2", "Demonstrations 20.0", "Countdowns unrated"]
}
