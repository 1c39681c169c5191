# Live Conversion Funnel
A library for Go services that counts how far shoppers get through ordered steps, such as view, basket and pay within an hour.
