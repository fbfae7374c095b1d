package main

func Example() {
	main()
	// Output:
	//  1:00  Reworded: Water watchdog warns of lead in schools
	//  2:29  Dropped: You won't believe what's in your tap water
	//  2:30  The story moves down the page
	//  5:17  Dropped: Water watchdog warns of lead in schools
	//  5:17  We have a winner: Lead found in one in ten schools' water
	//
	//  views  clicks  stayed
	//   4645     736     108  You won't believe what's in your tap water
	//   5461     268     188  Water watchdog warns of lead in schools
	//   7726     607     425  Lead found in one in ten schools' water
}
