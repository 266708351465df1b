import ./book { Bookmark, Note, Stain }
import ./furthest_note { FurthestNote }
import ./samples { worksheet_with }

const pages: BookmarkPages = [30, 60, 90, 120, 150, 180]
const coffee = Stain { liquid: :coffee, source: 33, reach: 5, spiller: :edie }

const stained = InCoffee {
  page: 30,
  bookmark: Bookmark { place: 0, is_stained: true },
  stain: coffee,
}

const clean = InCoffee { page: 30, bookmark: Bookmark { place: 0 }, stain: coffee }

// As it's worded when all of its conclusions are still to be marked.
fn words_for(taken: Step) -> Text { of(:step(taken, taken.conclusions(pages)), pages) }

test words_for {
  :bend(5, :ada, :cleo)                                     => "Ada's note on page 5 bends around Cleo's. A later note bends around an earlier one. So Cleo came before Ada."
  :ink(36, Note { writer: :cleo, is_soaked: true }, coffee) => "Cleo's note on page 36 is browned by the coffee that Edie owns up to on page 33. A spill spoils only the ink that's already there. So Cleo came before Edie."
  :ink(35, Note { writer: :dev }, coffee)                   => "Dev's note on page 35 is sharp, on top of the coffee that Edie owns up to on page 33. A spill spoils all of the ink that earlier borrowers left. So Edie came before Dev."
  :furthest_note(FurthestNote { writer: :ada, page: 50 })   => "Ada wrote on page 50, beyond bookmark 1 on page 30. Nobody wrote beyond their own bookmark. So bookmark 1 isn't Ada's."
  :chain(:cleo, :ada, :fitz)                                => "It's marked that Cleo came before Ada and Ada came before Fitz. So Cleo came before Fitz."
  :one_owner(:dev, 2)                                       => "It's marked that bookmark 3 is Dev's. Each bookmark has one owner. So bookmark 3 isn't Ada's, Bram's, Cleo's, Edie's or Fitz's."
  :one_bookmark(:dev, 2)                                    => "It's marked that bookmark 3 is Dev's. Each borrower left one bookmark. So bookmarks 1, 2, 4, 5 and 6 aren't Dev's."
  :only_owner_left(:dev, 2)                                 => "It's marked that bookmark 3 isn't Ada's, Bram's, Cleo's, Edie's or Fitz's. Each bookmark has one owner. So bookmark 3 is Dev's."
  :only_bookmark_left(:dev, 2)                              => "It's marked that bookmarks 1, 2, 4, 5 and 6 aren't Dev's. Each borrower left one bookmark. So bookmark 3 is Dev's."
  :own_coffee(stained)                                      => "Bookmark 1 on page 30 is stained by the coffee that Edie owns up to on page 33. A bookmark goes in last, so nobody's coffee stains their own. So bookmark 1 isn't Edie's."
  :rules_out(:dev, stained)                                 => "Bookmark 1 on page 30 is stained by the coffee that Edie owns up to on page 33. It's marked that Edie came before Dev. Coffee stains only the bookmarks that earlier borrowers left. So bookmark 1 isn't Dev's."
  :rules_out(:ada, clean)                                   => "Bookmark 1 on page 30 is clean, on top of the coffee that Edie owns up to on page 33. It's marked that Ada came before Edie. Coffee stains any bookmark that an earlier borrower left. So bookmark 1 isn't Ada's."
  :places_owner(:bram, stained)                             => "Bookmark 1 on page 30 is stained by the coffee that Edie owns up to on page 33. It's marked that bookmark 1 is Bram's. Coffee stains only the bookmarks that earlier borrowers left. So Bram came before Edie."
  :places_owner(:dev, clean)                                => "Bookmark 1 on page 30 is clean, on top of the coffee that Edie owns up to on page 33. It's marked that bookmark 1 is Dev's. Coffee stains any bookmark that an earlier borrower left. So Edie came before Dev."
}

test "a step speaks only of the squares that it fills" {
  taken = Step.furthest_note(FurthestNote { writer: :cleo, page: 110 })
  marked = worksheet_with([Mark { square: :bookmark(:cleo, 1), is_yes: false }])
  words = of(:step(taken, taken.fills(marked, pages)), pages)
  expect words.contains("beyond bookmark 1 on page 30 and bookmark 3 on page 90.")
  expect words.ends_with("So bookmarks 1 and 3 aren't Cleo's.")
}

test "a correction names the mark, and nothing more" {
  (erased, words) = each(
    (Mark { square: :order(:ada, :bram), is_yes: false }, "Bram came before Ada"),
    (Mark { square: :bookmark(:ada, 0), is_yes: true }, "bookmark 1 is Ada's"),
    (Mark { square: :bookmark(:ada, 1), is_yes: false }, "bookmark 2 isn't Ada's"),
  )
  expect of(:correction(erased), pages)
    == "You had marked that {words}. That's untrue, so it's erased."
}
