#!/bin/sh
# Methods such as `count` use an iterator up. If the compiler handed them a copy, the original would
# go on to say that it had examined nothing, so a caller that asks it afterward has to be refused.
set -e

mkdir -p tmp

# Checks a program whose main has these lines.
check() {
  cat > tmp/misuse.stet <<END
import gapsearch { GapBuffer, Searcher }

fn main() {
  buffer = GapBuffer("ababa".bytes)
  searcher = Searcher("aba".bytes)
  $1
  $2
  Console.print("{found.examined()}")
}
END
  stet check tmp/misuse.stet > tmp/misuse.log 2>&1
}

refuses() {
  if check "$1" "$2"; then
    echo "This wasn't refused: $2"
    exit 1
  fi

  grep -q "can't be copied" tmp/misuse.log || { cat tmp/misuse.log; exit 1; }
}

check 'var found = searcher.matches(buffer)' 'while found.next() is not none {}'
refuses 'found = searcher.matches(buffer)' '_ = found.count()'
refuses 'found = searcher.matches_backward(buffer)' '_ = found.list()'
refuses 'found = searcher.matches(buffer).separate()' '_ = found.count()'
refuses 'found = searcher.wrapping_matches(buffer, 1)' '_ = found.count()'
refuses 'found = searcher.matches(buffer)' '_ = found.separate().count()'
refuses 'found = searcher.matches(buffer)' 'for _ in copy found {}'
