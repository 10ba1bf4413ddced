// Rule 8 of NOTES.md, which compares two ticks. This file is only here for its proof.

part of junction

// A tick with negative arrival times gives the signals that it would with 0 in their place. It also
// leaves the controller the same, so all later signals are the same too.
pub fn negative_arrival_counts_as_zero(
  controller: Controller,
  now: Moment,
  readings: [Reading],
  trams: [Tram],
) -> ProofOnly<Bool> {
  claim result

  zeros =
    trams.map(tram => if tram.arrives_in < 0s { Tram { ..tram, arrives_in: 0s } } else { tram })

  // Both ticks hand the rings the same trams.
  prove trams.map(tram => Tram { ..tram, arrives_in: max(tram.arrives_in, 0s) }) == zeros
  prove zeros.map(tram => Tram { ..tram, arrives_in: max(tram.arrives_in, 0s) }) == zeros
  var first = copy controller, second = copy controller
  with_negatives: List<Signal>? = first.tick(now, readings, trams) catch _ { none }
  with_zeros: List<Signal>? = second.tick(now, readings, zeros) catch _ { none }

  // The signals are read from the controllers, so those are compared first.
  prove identical(first, second)
  proof_only(with_negatives == with_zeros and identical(first, second))
}
