// Keeps the end of the address in step with the migration that's shown, so that it can be shared.
import router
import ./migrating
import ./play
import ./rules/migration { Migration, Number }

const prefix = "migration="

live shown = play.migration?.number

// The fragment as this last left it. Any other is a link that the player has followed.
var known = ""

task keep_in_step {
  restart on router.fragment(), @shown

  if router.fragment() != @known { follow(router.fragment()) }
  write_address()
  @known = router.fragment()
}

fn follow(fragment: Str) {
  if fragment.strip_prefix(prefix) is some(digits) {
    number = number_in(digits)
    if number is none or number != @shown { open_link_to(number) }
  } else if @shown is not none {
    play.open_level(:first_crack)
  }
}

fn open_link_to(number: Number?) {
  match number {
    some(named) => migrating.resume(Migration(named))
    none => play.open_level(:first_crack, detour: :bad_link)
  }
}

fn write_address() {
  if @shown is some(number) {
    if router.fragment() != "{prefix}{number}" { router.replace("#migration={number}") }
  } else if router.fragment().starts_with(prefix) {
    router.replace(Href.on_this_site(router.url.cut('#').0) else "/")
  }
}

fn number_in(digits: Str) -> Number? { Number.of(try digits.parse_digits(10)) }

expect number_in("1") == 1 and number_in("99999") == 99_999 and number_in("007") == 7
expect number_in(each("", "0", "100000", "-7", "+7", "7.0", "7 ", "abc", "9".repeat(30))) is none
