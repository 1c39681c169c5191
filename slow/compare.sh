#!/bin/sh
# Prints how long each call takes now, against an earlier commit's release. Run it in the package's
# folder, as `sh slow/compare.sh REV [SESSIONS]`. It fails if their answers differ, but not for a time.
set -e

revision=${1:?name the commit to compare with}
sessions=${2:-200000}
package=$PWD
work=$(mktemp -d)
trap 'rm -rf "$work"' EXIT

# Given a name and a package's folder, builds today's comparison on that package's release.
build() (
  mkdir "$work/$1"
  cd "$2"
  stet release funnel.stet --lib c -o "$work/$1/lib"
  cp hosts/go/*.* "$work/$1"
  cd "$work/$1"
  rm ./*_test.go
  cp "$package/hosts/go/helpers_test.go" "$package/hosts/go/visits_test.go" "$package/slow/compare_test.go" .
  go test -c -o compare
)

mkdir "$work/source"
git archive "$revision" | tar -x -C "$work/source"
build old "$work/source"
build new "$package"
"$work/new/compare" -test.run TestCompare -old "$work/old/compare" -size "$sessions"
