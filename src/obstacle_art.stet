// Pictures of the obstacles. Each is a list of rows from the top down, with a color for each.
import ./canvas { Color }
import ./street { Kind }

pub type Picture = [(Color, Str)]

const nothing: Picture = []

const hydrant: Picture = [(203, " ▗█▖ "), (196, "▝███▘")]

const mailbox: Picture = [(75, "▟████▙"), (75, "█MAIL█"), (69, "▜▛▀▀▜▛")]

const bus_shelter: Picture = [
  (44, "▟██████████████▙"),
  (231, " ┃  BUS STOP  ┃ "),
  (152, " ┃░░░░░░░░░░░░┃ "),
  (152, " ┃░░░░░░░░░░░░┃ "),
  (152, " ┃ ▄▄▄▄▄▄▄▄▄▄ ┃ "),
  (152, " ┃  ▌      ▐  ┃ "),
]

const hot_dog_cart: Picture = [
  (203, "▄▄████████▄▄"),
  (252, "▄▄▄▄▄▟▙▄▄▄▄▄"),
  (221, "█ HOT DOGS █"),
  (252, "▀(O)▀▀▀▀(O)▀"),
]

const phone_box: Picture = [
  (196, "▄█████▄"),
  (203, "█PHONE█"),
  (196, "█░░█░░█"),
  (196, "█░░█░░█"),
  (160, "███████"),
]

const bench: Picture = [(179, "▐══════════════▌"), (179, "▜▛▀▀▀▀▀▀▀▀▀▀▀▀▜▛")]

const taxi: Picture = [(220, "    ▄▄TAXI▄    "), (220, "▄▄▄█░░█░░░█▄▄▄▄"), (220, "▜█(O)█████(O)█▛")]

const double_decker: Picture = [
  (196, "▟██████████████████▙"),
  (203, "█░░░█░░░░█░░░░█░░░░█"),
  (196, "████████████████████"),
  (231, "█ 9  BARKING ROAD  █"),
  (203, "█░░░█░░░░█░░░░█░░░░█"),
  (196, "███████████████░░░░█"),
  (160, "▜██(O)██████(O)████▛"),
]

const foliage: Picture = [
  (77, "     ▄▄██▄▄     "),
  (77, "  ▄██████████▄  "),
  (71, " ▟████▓███████▙ "),
  (71, "▟█▓███████▓████▙"),
  (34, "██████▓██████▓██"),
  (28, "▜███▓█████▓████▛"),
]

const piano: Picture = [
  (137, "▄▄▄▄▄█▄▄▄▄▄"),
  (137, "███████████"),
  (231, "▐▙▙█▙▙▙█▙▙▌"),
  (137, "▜▛▀▀▀▀▀▀▀▜▛"),
]

const traffic_lights: Picture = [
  (250, "━┳━━━━━┻━━━━━┳━"),
  (203, "▐●▌         ▐●▌"),
  (77, "▐●▌         ▐●▌"),
]

// What holds up something that's overhead.
pub type Support = trunk | rope

// The part of an obstacle that the walker strides over.
pub fn standing(kind: Kind) -> Picture {
  match kind {
    :hydrant => hydrant
    :mailbox => mailbox
    :bus_shelter => bus_shelter
    :hot_dog_cart => hot_dog_cart
    :phone_box => phone_box
    :bench_under_tree => bench
    :taxi_under_lights => taxi
    :double_decker => double_decker
    :tree | :piano => nothing
  }
}

// The part that the walker ducks under.
pub fn overhead(kind: Kind) -> (Picture, Support)? {
  match kind {
    :tree | :bench_under_tree => (foliage, :trunk)
    :piano => (piano, :rope)
    :taxi_under_lights => (traffic_lights, :rope)
    :hydrant | :mailbox | :bus_shelter | :hot_dog_cart | :phone_box | :double_decker => none
  }
}

test "each picture is as large as the rules say" {
  kind = each(Kind.all)
  expect max(standing(kind).size, 1) == kind.lowest
  expect (overhead(kind) is none) == (kind.highest == 9)
  for (_, row) in standing(kind) { expect row.char_count() == kind.width }
  if overhead(kind) is some((picture, _)) {
    for (_, row) in picture { expect row.char_count() == kind.width }
  }
}
