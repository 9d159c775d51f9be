// The Sundays that can be played. Each always has the same families, so two plans can be compared.

pub table Sunday | title: Str           | outlook: Str {
  ordinary       | "An ordinary Sunday" | "A steady crowd, and coffee on the patio."
  rainy          | "A rainy Sunday"     | "Nobody lingers, so everybody backs out at once."
  donuts         | "Donut Sunday"       | "The first service won't go home, and the second comes early."
  easter         | "Easter"             | "Nearly every space is taken, and nearly every one is wanted again."
}

// Times are in minutes.
pub data Crowd {
  staying: Int,  // These are the choir and the staff, whose cars stay for both services.
  leaving: Int,
  arriving: Int,
  longest_chat: Int,
  first_arrival: Int,
}

pub table crowd(sunday: Sunday) -> Crowd {
  :ordinary => Crowd { staying: 16, leaving: 130, arriving: 120, longest_chat: 10, first_arrival: 3 }
  :rainy    => Crowd { staying: 16, leaving: 140, arriving: 120, longest_chat: 2, first_arrival: 5 }
  :donuts   => Crowd { staying: 16, leaving: 150, arriving: 130, longest_chat: 18, first_arrival: 1 }
  :easter   => Crowd { staying: 20, leaving: 164, arriving: 160, longest_chat: 8, first_arrival: 2 }
}
