// Test helpers that make sound.

pub fn to_pcm(samples: [i16]) -> List<u8> {
  var pcm = List<u8>()
  for sample in samples { pcm.put_le16(u16.wrap(sample)) }
  pcm
}
