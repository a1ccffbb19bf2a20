// A queue of arrivals, sorted only into bands of distance. A thick bundle has millions waiting at
// once, which would make one heap of them slow.
import ./creep { Arrival }

pub type Bands {
  width: F64,
  arrivals: Map<Int, List<Arrival>> = Map(),
  order: Heap<Int> = Heap(),  // The keys of `arrivals`.
}

pub fn Bands.new(width: F64) -> Bands { Bands { width } }

pub spec fn Bands.has(self, arrival: Arrival) -> Bool {
  any _, band in @arrivals {
    any held in band { identical(held, arrival) }
  }
}

pub fn Bands.add(edit self, arrival: Arrival) {
  claim every held: Arrival {
    if @has(held) { (old self).has(held) or identical(held, arrival) }
  }

  key = (arrival.distance / @width).to_int_clamped(0, 1 << 62)
  edit band = @arrivals.get_or_insert(key, [])
  if band.is_empty() { @order.push(key, is_nearer) }
  band.push(arrival)
}

pub fn Bands.take_nearest(edit self) -> List<Arrival>? {
  claim every held: Arrival {
    if @has(held) { (old self).has(held) }
  }

  claim if result is some(band) {
    every arrival in band { (old self).has(arrival) }
  }

  key = try @order.pop(is_nearer)
  var band = @arrivals.swap_remove(key) else panic("each key has a band")
  band.sort_by_int(arrival => arrival.pixel)  // So that the search goes through memory in order.
  band
}

fn is_nearer(a: Int, b: Int) -> Bool { a < b }
