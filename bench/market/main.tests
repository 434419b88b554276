fn by_plain_loop(messages: Size) -> u64 {
  var message = [u8(0); 64], held = [u64(0); symbol_count], total: u64 = 0
  for number in 0..messages {
    make_up_message(number, edit message)
    value = u64(message.load_le32(8)) * u64(message.load_le16(16))
    edit position = held[message.load_le16(0) % symbol_count]
    position = position +% value
    total = total +% (checksum_of(message) ^ (value * 3 / 10_000 +% position))
  }

  total
}

test "the market's total is a plain loop's" {
  messages = each(1, 40_000)
  options = Options { batch_size: each(256, 4096) }
  expect by_ring(messages, options, each(1, 4)).0 == by_plain_loop(messages)
}
