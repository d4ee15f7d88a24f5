import codec
import sha256

// A short name for a long list, by which a test can tell that the list hasn't changed.
pub fn of(texts: [Text]) -> Text { codec.hex(sha256.sha256(texts.join("\n\n"))[..8]) }
