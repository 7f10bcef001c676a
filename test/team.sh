# The scripts about README.md's ban source this file. It has helpers to set up a team's project as
# README.md says, and to build code there that asks for a figure.

package=$PWD
work=$(mktemp -d)
trap 'rm -rf "$work"' EXIT
log=$work/log

quietly() { "$@" > "$log" 2>&1 || { cat "$log"; exit 1; }; }

# Prints the first indented passage of README.md that has the text $1.
passage() {
  awk -v RS= -v text="$1" '/^    / && index($0, text) { print; found = 1; exit }
    END { exit !found }' "$package/README.md" > "$work/passage" ||
    { echo "README.md should give '$1'" >&2; exit 1; }
  sed 's/^    //' "$work/passage"
}

# Adds the package under the scope $1, with README.md's grant.
add_baseline() {
  quietly stet add "$package" "$1/baseline"
  passage 'may use baseline.uncapped' > "$work/grant"
  sed 's/^/  /' "$work/grant" >> package.stet
}

# Moves to a new project of that kind, which has added the package.
new_project() {
  cd "$work"
  rm -rf team
  quietly stet new team "$@"
  cd team
  add_baseline acme
}

# Replaces the `limits` line by README.md's ban, or adds the ban at the end if there's no such line.
ban() {
  passage 'nobody may use' > "$work/ban"
  grep -q '^limits' package.stet || printf '\nlimits\n' >> package.stet
  sed -e "/^limits/r $work/ban" -e '/^limits/d' package.stet > "$work/limited"
  mv "$work/limited" package.stet
}

# Adds README.md's line that has the text $1 to the ban's block.
allow() {
  passage "$1" > "$work/allow"
  sed 's/^/  /' "$work/allow" > "$work/line"
  sed "/^limits/r $work/line" package.stet > "$work/allowed"
  mv "$work/allowed" package.stet
}

# Prints a module whose `figure` returns $1, from the package that it imports as $2 or else as
# acme/baseline. The site uses 1,000 Wh an hour, but 1,500 on the event morning and 700 in the window.
module() {
  from=${2:-acme/baseline}
  echo "import $from { Calendar, Event, Hours, Meter, Reading }"
  case $1 in *_statement) echo "import $from/season { PricedEvent }" ;; esac
  case $1 in uncapped_statement) echo "import $from/uncapped_season" ;; esac

  settle='settle(meter, calendar, [PricedEvent { event, price: 50 }])'
  case $1 in
    capped_statement) call="season.$settle" ;;
    uncapped_statement) call="uncapped_season.$settle" ;;
    capped_baseline) call='baseline.capped(meter, calendar, event).hours[0].adjusted' ;;
    uncapped_baseline) call='baseline.uncapped(meter, calendar, event).hours[0].adjusted' ;;
  esac

  cat <<MODULE
import time { Date }

fn on_event_day(hour: Int) -> Int {
  if 10 <= hour < 13 { 1500 } else if 14 <= hour < 16 { 700 } else { 1000 }
}

pub fn figure() -> Text {
  first = Date.of(2026, 7, 1) else panic("that's a date")
  date = first.with_day(22)
  var readings = List<Reading>()
  for day in first.through(first.with_day(31)) {
    for hour in 0..24 {
      watt_hours = if day == date { on_event_day(hour) } else { 1000 }
      readings.push(Reading { date: day, hour, watt_hours })
    }
  }

  meter = Meter.of(readings)
  calendar = Calendar { holidays: Set(), past_events: [] }
  event = Event { date, morning: Hours { start: 10, end: 13 }, window: Hours { start: 14, end: 16 } }
  "{$call}" catch problem { "{problem}" }
}
MODULE
}

# These write the file $1, which asks for $2.
program() {
  mkdir -p "$(dirname "$1")"
  { module "$2" "$3"; echo 'fn main() { Console.print(figure()) }'; } > "$1"
}

library() {
  mkdir -p "$(dirname "$1")"
  { module "$2"; echo 'export fn bill() -> Text { figure() }'; } > "$1"
}

capped_total='Total capped: 1000 Wh, 50 c, 0 held'
uncapped_total='Total uncapped: 1600 Wh, 80 c, 0 held'

# The program $2 has to build, and print $1 as its last line.
prints() {
  quietly stet build "$2" -o "$work/program"
  actual=$("$work/program" | tail -n 1)
  [ "$actual" = "$1" ] || { echo "expected '$1' from $2, but got '$actual'"; exit 1; }
}

# The build has to fail, and the reason has to be a `nobody` line that refuses an uncapped figure.
banned() {
  if stet build "$@" -o "$work/built" > "$log" 2>&1; then
    echo "this shouldn't have built: $*"
    exit 1
  fi

  grep 'error: over-limits.*nobody may use' "$log" | grep -q uncapped || { cat "$log"; exit 1; }
}

# Moves to a new, empty package called $1.
new_package() {
  cd "$work"
  rm -rf "$1"
  quietly stet new "$1" package empty
  cd "$1"
}

# Writes a billing package that asks for $1, from its own copy under the scope $2.
write_billing() {
  new_package billing
  add_baseline "$2"
  { echo 'pub module'; module "$1" "$2/baseline"; } > billing.stet
  quietly stet check --fix
}

# Gives every grant that the last `stet add` asked for.
grant_all() {
  sed -n 's/^`\([^`]*\)` will need `\([^`]*\)`.*/\1 \2/p' "$log" | while read -r name grant; do
    awk -v name="$name" -v grant="$grant" \
      '{ print } $1 == "package" && $2 == name { print "  " grant }' package.stet > "$work/granted"
    mv "$work/granted" package.stet
  done
}

# Moves to a new project whose program calls the package $1.
project_calling() {
  new_project tool empty
  quietly stet add "$work/$1" "vendor/$1"
  grant_all
  printf 'import vendor/%s\nfn main() { Console.print(%s.figure()) }\n' "$1" "$1" > src/main.stet
}

# The project's program asks for the figure $1, and has to get it with no ban. With the ban, it's
# refused if the figure is uncapped, and is otherwise unaffected.
check_ban() {
  case $1 in
    capped_statement) answer=$capped_total ;;
    uncapped_statement) answer=$uncapped_total ;;
    uncapped_baseline) answer=1500 ;;
  esac

  prints "$answer" src/main.stet
  ban
  case $1 in
    capped_*) prints "$answer" src/main.stet ;;
    *) banned src/main.stet ;;
  esac
}
