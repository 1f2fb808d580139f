Team West
Start at Alder and Third facing west.
Continue to First.
Turn right on First and continue to Dogwood.
Turn right on Dogwood and continue to Third.
Turn right on Third and continue to Cedar.
Turn right on Cedar and continue to First.
Turn left on First and continue to Birch, just passing through.
Turn left on Birch and continue to Fourth.
Note: Call the coordinator when you finish.

Team East
Start at Dogwood and Third facing east.
Continue on River Road to Cedar.
Turn right on Fifth and continue to Birch.
Turn right on Birch and continue to Third.
Turn left on Third and continue to Alder.
Turn left on Alder and continue to Fifth.
