#!/bin/sh
# Builds the library for Go, and runs the Go tests. It runs in the package's folder.
set -e

stet build funnel.stet --lib c -o hosts/go/lib
cd hosts/go
go vet ./...
go test -race -count=1 ./...

# The race detector would make this size slow.
go test -count=1 -v -run Large . -size 200000

# Run README.md's examples in a service of their own. Vendoring leaves out any file of the package
# that Go doesn't know it needs.
package=$PWD
readme=$package/../../README.md
service=$(mktemp -d)
trap 'rm -rf "$service"' EXIT
cd "$service"
go mod init service
go mod edit -require funnel@v0.0.0 -replace "funnel=$package"

# Prints one of README.md's blocks, given its language and its number among those.
block() {
  awk -v fence='```'"$1" -v wanted="$2" \
    '/^```/ { is_wanted = ($0 == fence && ++seen == wanted); next } is_wanted' "$readme"
}

for example in $(seq "$(grep -c '^```go$' "$readme")"); do
  block go "$example" > main.go
  go mod vendor
  go run . > printed.txt
  block text "$example" | diff - printed.txt
done

# The last example is the daily trend. Run it again at other times, in the zones that come with Go.
sed -e 's/now := .*/now := clock/' -e 's/store\.Trend(/spyOnTrend(store, /' main.go > example.go
rm main.go
cp "$package/../../test/example/days_test.go" .
ZONEINFO="$(go env GOROOT)/lib/time/zoneinfo.zip" go test -count=1 .
