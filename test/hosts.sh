#!/bin/sh
# Builds the library for Go, and runs the Go tests. It runs in the package's folder.
set -e

stet build funnel.stet --lib c -o hosts/go/lib
cd hosts/go
go vet ./...
go test -race -count=1 ./...

# The race detector would make this size slow.
go test -count=1 -v -run Large . -size 200000

# Run the README's example in a service of its own. Vendoring leaves out any file of the package
# that Go doesn't know it needs.
package=$PWD
service=$(mktemp -d)
trap 'rm -rf "$service"' EXIT
awk '/^```/ { is_go = ($0 == "```go"); next } is_go' ../../README.md > "$service/main.go"
cd "$service"
go mod init service
go mod edit -require funnel@v0.0.0 -replace "funnel=$package"
go mod vendor
test "$(go run .)" = "1 paid, typically after 9m0s
1 gave up after size guide
Wednesday: 0 paid, complete: true
Thursday: 1 paid, complete: false"

# Run it again at other times, in the zones that come with Go.
sed -e 's/now := .*/now := clock/' -e 's/store\.Trend(/spyOnTrend(store, /' main.go > example.go
rm main.go
cp "$package/../../test/example/days_test.go" .
ZONEINFO="$(go env GOROOT)/lib/time/zoneinfo.zip" go test -count=1 .
