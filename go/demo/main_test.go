package main

func Example() {
	main()
	// Output:
	//  1:00  Reworded: Water watchdog warns of lead in schools
	//  2:29  Dropped: You won't believe what's in your tap water
	//  2:30  The story moves down the page
	//  3:20  A deploy: the trial is saved and restored, with reports still on their way
	//  5:14  Dropped: Water watchdog warns of lead in schools
	//  5:14  We have a winner: Lead found in one in ten schools' water
	//
	//  views  clicks  stayed
	//   4725     741     108  You won't believe what's in your tap water
	//   5341     273     186  Water watchdog warns of lead in schools
	//   7466     595     424  Lead found in one in ten schools' water
}
