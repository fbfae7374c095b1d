package main

func Example() {
	main()
	// Output:
	//  1:00  Reworded: Water watchdog warns of lead in schools
	//  2:29  Dropped: You won't believe what's in your tap water
	//  2:30  The story moves down the page
	//  4:20  Dropped: Water watchdog warns of lead in schools
	//  4:20  We have a winner: Lead found in one in ten schools' water
	//
	//  views  clicks  stayed
	//   4494     700     105  You won't believe what's in your tap water
	//   2854     186     121  Water watchdog warns of lead in schools
	//   4784     459     322  Lead found in one in ten schools' water
}
