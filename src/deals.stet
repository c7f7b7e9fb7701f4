// What a split means for one guest. The screen and the printout only put this into words.
import ./money { Cents }
import ./split { Split }

// One room as a guest sees it. They'd be `ahead` by its worth to them less its price.
pub data Deal { room: Size, worth: Cents, price: Int, ahead: Int }

// How a guest's own deal compares with the best of the other rooms.
pub type Outlook =
  | alone
  | next_best(room: Size, loss: Int)
  | tied(room: Size)
  | a_cent_better(room: Size)
  | envied(room: Size, gain: Int)

pub spec fn Deal.is_true_for(self, answer: Split, guest: Size) -> Bool {
  guest < answer.offers.guest_count()
    and @room < answer.offers.room_count()
    and @worth == answer.offers.values[guest][@room]
    and @price
      == if @room == answer.offers.placement.room_of[guest] {
        answer.shares[guest]
      } else {
        answer.room_prices[@room]
      }
    and @ahead == @worth - @price
}

// How much better off a guest would be in another room than in their own, each at its price.
pub spec fn gain_in(answer: Split, guest: Size, room: Size) -> Int {
  row = answer.offers.values.get(guest) else return 0
  (row.get(room) else 0)
    - (answer.room_prices.get(room) else 0)
    - (row[answer.offers.placement.room_of[guest]] - answer.shares[guest])
}

// Whether `room` isn't the guest's, would gain them just `gain`, and no other would gain them more.
pub spec fn is_best_other(answer: Split, guest: Size, room: Size, gain: Int) -> Bool {
  own = answer.offers.placement.room_of.get(guest) else return false
  room < answer.offers.room_count()
    and room != own
    and gain_in(answer, guest, room) == gain
    and every other in 0..answer.offers.room_count() {
      other == own or gain_in(answer, guest, other) <= gain
    }
}

pub spec fn Outlook.is_true_for(self, answer: Split, guest: Size) -> Bool {
  match self {
    :alone => answer.offers.room_count() == 1
    :next_best(room, loss) => loss > 0 and is_best_other(answer, guest, room, -loss)
    :tied(room) => is_best_other(answer, guest, room, 0)
    :a_cent_better(room) => answer.improvement is none and is_best_other(answer, guest, room, 1)
    :envied(room, gain) =>
      answer.improvement is not none and gain > 0 and is_best_other(answer, guest, room, gain)
  }
}

pub fn own(answer: Split, guest: Size) -> Deal {
  require guest < answer.offers.guest_count()
  claim result.is_true_for(answer, guest)
  claim result.room == answer.offers.placement.room_of[guest], result.price == answer.shares[guest]

  deal_in(answer, guest, answer.offers.placement.room_of[guest])
}

// Lists every room once, from the best deal for `guest` to the worst. Their own room wins a tie,
// then the earlier guest's, and an empty room comes last.
pub fn ranked(answer: Split, guest: Size) -> List<Deal> {
  require guest < answer.offers.guest_count()
  claim every deal in result { deal.is_true_for(answer, guest) }
  claim result.size == answer.offers.room_count(), result.all_distinct(deal => deal.room)
  claim every rank, deal in result {
    every above in 0..rank { result[above].ahead >= deal.ahead }
  }

  room_of = answer.offers.placement.room_of
  deals = List.filled_by(answer.offers.room_count(), room => deal_in(answer, guest, room))
  deals.sorted_by(
    deal => (-deal.ahead, deal.room != room_of[guest], room_of.find(deal.room) else room_of.size)
  )
}

pub fn outlook(answer: Split, guest: Size) -> Outlook {
  require guest < answer.offers.guest_count()
  claim result.is_true_for(answer, guest)

  kept = own(answer, guest)
  deals = ranked(answer, guest)
  proof pigeonhole_in_range(deals, deal => deal.room, 0, deals.size)
  rival = deals.first_where(deal => deal.room != kept.room) else return :alone
  gain = rival.ahead - kept.ahead
  prove is_best_other(answer, guest, rival.room, gain)
  if gain < 0 {
    :next_best(rival.room, -gain)
  } else if gain == 0 {
    :tied(rival.room)
  } else if answer.is_fair() {
    :a_cent_better(rival.room)
  } else {
    :envied(rival.room, gain)
  }
}

// The columns that the screen and the printout both show.
pub fn Deal.figures(self) -> List<Text> {
  [money.format(@worth), money.format(@price), money.format_signed(@ahead)]
}

fn deal_in(answer: Split, guest: Size, room: Size) -> Deal {
  require guest < answer.offers.guest_count(), room < answer.offers.room_count()
  claim result.is_true_for(answer, guest), result.room == room

  Deal {
    room,
    worth: answer.offers.values[guest][room],
    price: answer.price_for(guest, room),
    ahead: answer.deal(guest, room),
  }
}
