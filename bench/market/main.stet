// Times a market feed of 64-byte messages, whose light stages reach their fields a record at a
// time.
//
//     market [MESSAGES [BATCH_SIZE [THREADS]]]
//
//            ┌─ checksum ───────────────────────┐
//     feed ──┤                   ┌─ fee ──────┐ ├── join ── drain
//            └─ decode ── value ─┴─ position ─┴─┘
import cores
import stagering { Graph, Options, Ring }

data Usage {}

Usage is Shown {
  fn text(self) -> Text {
    "usage: market [MESSAGES [BATCH_SIZE [THREADS]]], each from 1 up"
  }
}

const symbol_count = 1024

type Stage = checksum | decode | value | fee | position(held: List<u64>) | join

locked port Market = Ring<Stage, (), u64>

fn main() {
  messages = argument(0, 300_000_000)
  options = Options { batch_size: argument(1, Options {}.batch_size) }
  (total, report) = by_ring(messages, options, argument(2, cores.count()))
  Console.print("{total}")
  Log.line("{report.elapsed.ms()} ms: {report.timings.map(timing => timing.busy.ms())}")
}

fn argument(position: Size, usual: Size) -> Size {
  word = Env.args().get(position) else return usual
  if word.to_int() is some(number) and number >= 1 and Size.of(number) is some(size) { return size }
  fail Usage {}
}

fn make_up_message(number: Int, edit message: [u8]) {
  seed = u64(number) *% 0x9e37_79b9_7f4a_7c15
  for word in 0..8 {
    message.store_le64(8 * word, seed.rotate_left(7 * word + 11))
  }
}

fn checksum_of(message: [u8]) -> u64 {
  require message.size == 64

  var sum: u64 = 0
  for word in 0..8 { sum = sum +% message.load_le64(8 * word) }
  (sum ^ (sum >> 32)) & 0xffff_ffff
}

fn by_ring(messages: Size, options: Options, threads: Int) -> (u64, stagering.Report) {
  var graph = Graph<Stage>.new()
  message = graph.input("message", 64)
  checksum = graph.temporary("checksum", 4)
  symbol = graph.temporary("symbol", 2)
  price = graph.temporary("price", 4)
  quantity = graph.temporary("quantity", 2)
  value = graph.temporary("value", 8)
  fee = graph.temporary("fee", 8)
  position = graph.temporary("position", 8)
  joined = graph.output("joined", 8)
  graph.stage("checksum", :checksum, reads: [message], writes: [checksum])
  graph.stage("decode", :decode, reads: [message], writes: [symbol, price, quantity])
  graph.stage("value", :value, reads: [price, quantity], writes: [value])
  graph.stage("fee", :fee, reads: [value], writes: [fee])
  nothing_held = List.filled(symbol_count, u64(0))
  graph.stage("position", :position(nothing_held), reads: [symbol, value], writes: [position])
  graph.stage("join", :join, reads: [checksum, fee, position], writes: [joined])

  with Market = graph.plan().ring((), u64(0), options) {
    cores.each(
      threads,
      _ => stagering.serve(
        Market,
        feed: (edit _, edit writes) => {
          size = min(writes.size, messages - writes.first)
          for i in 0..size {
            make_up_message(writes.first + i, edit writes.bytes(message, i))
          }

          size
        },
        work: (edit stage, reads, edit writes) => for i in 0..reads.size {
          match edit stage {
            :checksum => writes.set_number(checksum, i, checksum_of(reads.bytes(message, i)))
            :decode => {
              bytes = reads.bytes(message, i)
              writes.set_number(symbol, i, bytes.load_le16(0) % symbol_count)
              writes.set_number(price, i, bytes.load_le32(8))
              writes.set_number(quantity, i, bytes.load_le16(16))
            }
            :value =>
              writes.set_number(value, i, reads.number(price, i) * reads.number(quantity, i))
            :fee => writes.set_number(fee, i, reads.number(value, i) * 3 / 10_000)
            :position(held) => {
              edit running = held[Int(reads.number(symbol, i))]
              running = running +% reads.number(value, i)
              writes.set_number(position, i, running)
            }
            :join => {
              costs = reads.number(fee, i) +% reads.number(position, i)
              writes.set_number(joined, i, reads.number(checksum, i) ^ costs)
            }
          }
        },
        drain: (edit total, reads) => for i in 0..reads.size {
          total = total +% reads.number(joined, i)
        },
      ),
    )

    (Market.collect().sink, Market.report())
  }
}
