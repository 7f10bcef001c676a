# Every script in test/ and slow/ sources this file. It has helpers to set up a project as README.md
# tells a user to, to write code there, and to check what comes of building it.

package=$PWD
work=$(mktemp -d)
trap 'rm -rf "$work"' EXIT
log=$work/log

quietly() { "$@" > "$log" 2>&1 || { cat "$log"; exit 1; }; }

# --- Reading README.md

# Prints the first indented passage that has the text $1.
passage() {
  awk -v RS= -v text="$1" '/^    / && index($0, text) { print; found = 1; exit }
    END { exit !found }' "$package/README.md" > "$work/passage" ||
    { echo "README.md should give '$1'" >&2; exit 1; }
  sed 's/^    //' "$work/passage"
}

# Saves each example program to a file, and prints the paths of those that have the text $1.
examples() {
  awk -v to="$work/example-" '/^```$/ { file = "" } file { print > file }
    /^```stet$/ { file = to (++count) }' "$package/README.md"
  grep -lF "$1" "$work"/example-* || { echo "an example should have '$1'" >&2; exit 1; }
}

# --- Setting up a project

# Moves to a new project called $1, of the kind that the other arguments give.
start() {
  cd "$work"
  rm -rf "$1"
  quietly stet new "$@"
  cd "$1"
}

# Adds the package under the scope $1.
add_baseline() { quietly stet add "$package" "$1/baseline"; }

# Gives README.md's grant to the last entry in package.stet.
grant() {
  passage 'may use baseline.uncapped' > "$work/grant"
  sed 's/^/  /' "$work/grant" >> package.stet
}

# Moves to a new tool that has added the package, and done nothing else.
new_tool() {
  start team tool empty
  add_baseline acme
}

# Moves to a new project of that kind, which has added the package and given the grant.
granted_project() {
  start team "$@"
  add_baseline acme
  grant
}

# Runs package.stet through that command.
edit_package() {
  "$@" package.stet > "$work/edited"
  mv "$work/edited" package.stet
}

# Replaces the `limits` line by README.md's ban, or adds the ban at the end if there's no such line.
ban() {
  passage 'nobody may use' > "$work/ban"
  grep -q '^limits' package.stet || printf '\nlimits\n' >> package.stet
  edit_package sed -e "/^limits/r $work/ban" -e '/^limits/d'
}

# Adds README.md's line that has the text $1 to the ban's block.
allow() {
  passage "$1" > "$work/allow"
  sed 's/^/  /' "$work/allow" > "$work/line"
  edit_package sed "/^limits/r $work/line"
}

# --- Writing code

# Prints a module that has a function for each figure named after $1, and imports the package as $1.
# They're all for one site, which uses 1,000 Wh an hour, but 1,500 on the event morning and 700 in
# the window. `answer` gives what each returns.
module() {
  from=$1
  shift
  echo "import $from { Calendar, Event, Hours, Meter, Reading }"
  case $* in *_statement*) echo "import $from/season { PricedEvent }" ;; esac
  case $* in *uncapped_statement*) echo "import $from/uncapped_season" ;; esac

  cat <<'SITE'
import time { Date }

const calendar = Calendar { holidays: Set(), past_events: [] }
const event = Event {
  date: Date { year: 2026, month: 7, day: 22 },
  morning: Hours { start: 10, end: 13 },
  window: Hours { start: 14, end: 16 },
}

fn on_event_day(hour: Int) -> Int {
  if 10 <= hour < 13 { 1500 } else if 14 <= hour < 16 { 700 } else { 1000 }
}

fn meter() -> Meter {
  var readings = List<Reading>()
  for date in event.date.with_day(1).through(event.date.with_day(31)) {
    for hour in 0..24 {
      watt_hours = if date == event.date { on_event_day(hour) } else { 1000 }
      readings.push(Reading { date, hour, watt_hours })
    }
  }

  Meter.of(readings)
}
SITE

  for name; do
    case $name in
      capped_baseline) call='baseline.capped(meter(), calendar, event).hours[0]' ;;
      uncapped_baseline) call='baseline.uncapped(meter(), calendar, event).hours[0]' ;;
      capped_statement) call='season.settle(meter(), calendar, [PricedEvent { event, price: 50 }])' ;;
      uncapped_statement)
        call='uncapped_season.settle(meter(), calendar, [PricedEvent { event, price: 50 }])' ;;
    esac

    printf '\npub fn %s() -> Text {\n  "{%s}" catch problem { "{problem}" }\n}\n' "$name" "$call"
  done
}

answer() {
  case $1 in
    capped_baseline)
      echo 'HourlyBaseline { hour: 14, unadjusted: 1000, adjusted: 1200, cap: capped }' ;;
    uncapped_baseline)
      echo 'HourlyBaseline { hour: 14, unadjusted: 1000, adjusted: 1500, cap: uncapped }' ;;
    capped_statement)
      echo '2026-07-22 14:00-16:00 capped: 1000 Wh at 50 c/kWh, 50 c'
      echo 'Total capped: 1000 Wh, 50 c, 0 held' ;;
    uncapped_statement)
      echo '2026-07-22 14:00-16:00 uncapped: 1600 Wh at 50 c/kWh, 80 c'
      echo 'Total uncapped: 1600 Wh, 80 c, 0 held' ;;
  esac
}

# These write the file $1, which asks for the figure $2. A program may import the package as $3.
program() {
  mkdir -p "$(dirname "$1")"
  { module "${3:-acme/baseline}" "$2"; echo "fn main() { Console.print($2()) }"; } > "$1"
}

library() {
  mkdir -p "$(dirname "$1")"
  { module acme/baseline "$2"; echo "export fn bill() -> Text { $2() }"; } > "$1"
}

# --- Checking a build

# The program $2 has to build, and print exactly $1.
prints() {
  quietly stet build "$2" -o "$work/built-program"
  actual=$("$work/built-program")
  [ "$actual" = "$1" ] || { echo "expected '$1' from $2, but got '$actual'"; exit 1; }
}

# The program $2 has to build, and print the figure $1.
gets() { prints "$(answer "$1")" "$2"; }

# A build with the other arguments has to fail, with an error that matches $1.
refused() {
  reason=$1
  shift
  if stet build "$@" -o "$work/built" > "$log" 2>&1; then
    echo "this shouldn't have built: $*"
    cat "$1"
    exit 1
  fi

  grep -q "$reason" "$log" || { echo "expected '$reason', but got:"; cat "$log"; exit 1; }
}

# The reason has to be a `nobody` line that refuses an uncapped figure.
banned() {
  refused 'error: over-limits.*nobody may use' "$@"
  grep 'error: over-limits.*nobody may use' "$log" | grep -q uncapped || { cat "$log"; exit 1; }
}

# The project's program asks for the figure $1, and has to get it with no ban. With the ban, it's
# refused if the figure is uncapped, and is otherwise unaffected.
check_ban() {
  gets "$1" src/main.stet
  ban
  case $1 in
    capped_*) gets "$1" src/main.stet ;;
    *) banned src/main.stet ;;
  esac
}

# --- Packages that come with a copy of this one

# Writes a billing package that has its own copy under the scope $1, and offers the other arguments'
# figures from one module.
write_billing() {
  scope=$1
  shift
  start billing package empty
  add_baseline "$scope"
  grant
  { echo 'pub module'; module "$scope/baseline" "$@"; } > billing.stet
  quietly stet check --fix
}

# Adds the package $1 that was written here, with every grant that it asks for.
add_vendor() {
  quietly stet add "$work/$1" "vendor/$1"
  sed -n 's/^`\([^`]*\)` will need `\([^`]*\)`.*/\1 \2/p' "$log" | while read -r name grant; do
    edit_package awk -v name="$name" -v grant="$grant" \
      '{ print } $1 == "package" && $2 == name { print "  " grant }'
  done
}

# Moves to a new project whose program asks the package $1 for the figure $2.
project_calling() {
  granted_project tool empty
  add_vendor "$1"
  printf 'import vendor/%s\nfn main() { Console.print(%s.%s()) }\n' "$1" "$1" "$2" > src/main.stet
}
