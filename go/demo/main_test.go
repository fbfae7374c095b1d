package main

func Example() {
	main()
	// Output:
	//  1:00  Reworded: Water watchdog warns of lead in schools
	//  2:29  Dropped: You won't believe what's in your tap water
	//  2:30  The story moves down the page
	//  4:07  Dropped: Water watchdog warns of lead in schools
	//  4:07  We have a winner: Lead found in one in ten schools' water
	//
	//  views  clicks  stayed
	//   4252     665      99  You won't believe what's in your tap water
	//   2330     150     101  Water watchdog warns of lead in schools
	//   4250     411     287  Lead found in one in ten schools' water
}
