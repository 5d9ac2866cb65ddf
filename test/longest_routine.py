"""The longest routine that there can be: six acts, each with four slow loops of 16 beats."""

SEVENS = "4.SA.sunny.study.9.7777777777777777.hjhjhjhjhjhjhjhj"
NINES_AND_FIVES = "4.SQ.spooky.study.9.9595959595959595.hjhjhjhjhjhjhjhj"
ADDRESS = "/?routine=" + "~".join([SEVENS, NINES_AND_FIVES] * 3)

# These were worked out by hand, bridges and all. Every throw bounces.
THROWS = [int(digit) for digit in ("7" * 64 + "78" + "95" * 32 + "67") * 3]
NOTES = 396
BEAT_SECONDS = 0.75
ROUND_SECONDS = 297
