package main

func Example() {
	main()
	// Output:
	// At first
	//   view ##### 5
	//               1 in progress
	//               1 ran out of time after "pay"
	//   add  ###   3, typically 2m0s later
	//               1 ran out of time after "add"
	//               1 disqualified by "empty basket"
	//               1 ran out of time after "see shipping"
	//   pay        0
	// After a late event and a join
	//   view ##### 5
	//               1 in progress
	//   add  ####  4, typically 2m0s later
	//               1 disqualified by "empty basket"
	//               1 ran out of time after "see shipping"
	//   pay  ##    2, typically 9m0s later
	// By day, with earlier visits
	//   Monday     view 2  add 2  pay 2
	//   Tuesday    view 1  add 1  pay 1
	//   Wednesday  view 0  add 0  pay 0
	//   Thursday   view 5  add 4  pay 2  (not yet complete)
	//   All four   view 5  add 4  pay 4  (not yet complete)
	// A shopper, or even one payment, may count on several days, so they needn't add up.
}
