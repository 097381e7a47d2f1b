#!/bin/sh
# Checks "When and where" with no homes. No season that's been tried is without one, and a page test
# can only open app.stet. So this tests a copy of the project whose whole page is that one panel.
set -eu

copy=$(mktemp -d)
trap 'rm -rf "$copy"' EXIT
mkdir "$copy/site"
cp package.stet "$copy"
cp -R site/index.html site/style.css site/src "$copy/site"
cd "$copy"
rm site/src/*.tests site/src/*/*.tests

cat > site/src/app.stet <<'END'
import ./views/home_list { HomeList }

view Page() {
  <HomeList homes={[]} benched={none} on.choose={}/>
}
END

cat > site/src/app.tests <<'END'
import test_tabs { css, open_tab }

test "with no homes, there are no rows, and the panel says so" with test_tabs {
  tab = open_tab("/")
  expect tab.texts(css("#homes h2")) == ["When and where"]
  expect tab.count(css("#homes :is(.home, h3)")) == 0
  expect tab.texts(css("#homes .nothing"))
    == ["No counter has a home in one run of updates, stage or skill band."]
}
END

stet test site/src/app.tests
