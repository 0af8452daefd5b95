// Makes FITS files for tests, from the standard and without the help of fits.stet.

pub fn padded(bytes: [u8], fill: u8 = 0) -> List<u8> {
  concat([bytes, List.filled(bytes.size.round_up(2880) - bytes.size, fill)])
}

pub fn card(keyword: Str, value: Str) -> Text { "{keyword.pad_end(8)}= {value.pad_start(20)}" }

pub fn header_of(cards: [Text]) -> List<u8> {
  padded("{cards.map(line => line.pad_end(80)).join("")}END", ' ')
}

pub fn size_cards(bitpix: Int, axes: [Int]) -> List<Text> {
  var cards: List<Text> = [card("BITPIX", "{bitpix}"), card("NAXIS", "{axes.size}")]
  for i, length in axes { cards.push(card("NAXIS{i + 1}", "{length}")) }
  cards
}

pub fn primary(bitpix: Int, axes: [Int], more: [Text] = []) -> List<u8> {
  var cards: List<Text> = [card("SIMPLE", "T")]
  cards.extend(size_cards(bitpix, axes))
  cards.extend(more)
  header_of(cards)
}

pub fn extension(
  kind: Str,
  bitpix: Int,
  axes: [Int],
  parameters: Int = 0,
  groups: Int = 1,
) -> List<u8> {
  var cards: List<Text> = ["XTENSION= '{kind.pad_end(8)}'"]
  cards.extend(size_cards(bitpix, axes))
  cards.extend([card("PCOUNT", "{parameters}"), card("GCOUNT", "{groups}")])
  header_of(cards)
}

// A unit's data, with its padding.
pub fn filler(size: Size) -> List<u8> { padded(List.filled(size, u8('x'))) }

// Raw counts as FITS stores them.
pub fn stored(raw: [u8]) -> List<u8> {
  var bytes = List<u8>()
  for at in 0..raw.size by 2 { bytes.put_be16(u16.wrap(Int(raw.load_le16(at)) - 32_768)) }
  bytes
}
