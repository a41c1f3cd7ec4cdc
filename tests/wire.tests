import bytes { Anywhere, Bytes }

// Returns a message as the other side reads it from its bytes.
pub fn sent<T: Bytes<Anywhere> + Owned>(message: T) -> T {
  bytes.try_decode<T>(bytes.encode(message)) else panic("a message reads back")
}
