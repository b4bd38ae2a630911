// A weather station logs the sky in a list, whose entries share one symbol for each kind of
// weather. The table has a single place, and it goes to the wrong symbol until a trace puts that
// right.

import threebit { Config, Heap, Object, Place }

type Sky = fog | rain | sun

// Variables 0 to 2 hold the symbols.
const log: Place = :variable(3)
const scratch: Place = :variable(4)

// The fields of a log entry.
const symbol_field = 0
const next_field = 1

fn symbol(heap: Heap, sky: Sky) -> Object {
  heap.get(:variable(Int(sky))) else panic("main makes every symbol")
}

fn record(edit heap: Heap, sky: Sky, hours: Int) {
  for _ in 0..hours {
    entry = heap.allocate(scratch)
    heap.set(:field(entry, symbol_field), symbol(heap, sky))
    heap.set(:field(entry, next_field), heap.get(log))
    heap.set(log, entry)
  }
}

// A request and its reply refer to each other, so counting can't free them.
fn exchange_messages(edit heap: Heap) {
  request = heap.allocate(scratch)
  reply = heap.allocate(:field(request, 0))
  heap.set(:field(reply, 0), request)
  heap.set(scratch, none)
}

fn show(heap: Heap, title: Str) {
  Console.print("{title}: {heap.free} objects free")
  for sky in Sky.all {
    Console.print("  {sky.name.pad_end(5)}{heap.count(symbol(heap, sky))}")
  }
}

fn main() {
  var heap = Heap.new(Config { objects: 210, variables: 5, reserve: 20, table_places: 1 })
  footprint = heap.footprint()
  Console.print("210 objects: {footprint.counts} bytes of counts, and {footprint.table} of table")

  for sky in Sky.all {
    object = heap.allocate(:variable(Int(sky)))
    heap.data(object)[0] = u32(Int(sky))
  }

  record(edit heap, :fog, 8)
  record(edit heap, :rain, 40)
  record(edit heap, :sun, 2)
  show(heap, "After logging")

  while heap.traces == 0 { exchange_messages(edit heap) }
  if heap.last_trace() is some(report) {
    Console.print(
      "A trace started with {report.free_before} objects free, and freed {report.freed}"
    )
    for tally in report.placed {
      sky = Sky.all[heap.data(tally.object)[0]]
      Console.print("  {sky} deserves a place, with {tally.references} references")
    }
  }

  show(heap, "After the trace")
}
