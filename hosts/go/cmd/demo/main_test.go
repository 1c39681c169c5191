package main

func Example() {
	main()
	// Output:
	// At first
	//   view ##### 5
	//               1 in progress
	//               1 ran out of time after "pay"
	//   add  ###   3, typically 2m0s later
	//               1 ran out of time after "add"
	//               1 disqualified by "empty basket"
	//               1 ran out of time after "see shipping"
	//   pay        0
	// After a late event and a join
	//   view ##### 5
	//               1 in progress
	//   add  ####  4, typically 2m0s later
	//               1 disqualified by "empty basket"
	//               1 ran out of time after "see shipping"
	//   pay  ##    2, typically 9m0s later
}
