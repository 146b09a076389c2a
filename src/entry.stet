import ./limits { Pair }

// What the table holds for one speed and one request, whether that's to drive or to brake.
pub data Entry { pair: Pair, is_unreachable: Bool }
