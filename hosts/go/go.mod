module funnel

go 1.22
