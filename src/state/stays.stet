// The stored stays.
part of state

// Only completed stays are stored.
pub data Stay { hotel: Id, guest: Id, checked_out: Date }
