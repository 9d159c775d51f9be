// The Sundays that can be played. Each always has the same families, so two plans can be compared.

// `target` is the average time to get out that earns a star, in ticks.
pub table Sunday | title: Str           | target: Int | blurb: Str {
  ordinary       | "An ordinary Sunday" | 30          | "A steady crowd, and coffee on the patio."
  donuts         | "Donut Sunday"       | 30          | "The first service won't go home."
  rainy          | "A rainy Sunday"     | 40          | "Everybody backs out at once."
  easter         | "Easter"             | 35          | "Almost every space is needed twice."
}

// Times are in minutes.
pub data Crowd {
  staying: Int,  // These are the choir and the staff, whose cars stay for both services.
  leaving: Int,
  arriving: Int,
  longest_chat: Int,
  first_arrival: Int,
}

pub table crowd(sunday: Sunday) -> Crowd {
  :ordinary => Crowd { staying: 22, leaving: 150, arriving: 140, longest_chat: 11, first_arrival: 1 }
  :rainy    => Crowd { staying: 20, leaving: 160, arriving: 145, longest_chat: 2, first_arrival: 2 }
  :donuts   => Crowd { staying: 24, leaving: 156, arriving: 145, longest_chat: 22, first_arrival: 1 }
  :easter   => Crowd { staying: 14, leaving: 168, arriving: 172, longest_chat: 9, first_arrival: 1 }
}
