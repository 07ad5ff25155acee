KITCHEN SHEET: Harbour Hotel, Saturday 2027-06-12
=================================================

Schedule
--------
11:10  Start Main for Surveyors' seminar (Grand Ballroom A+B): 90 + 4 spare
         88  Chicken pie
          6  Lentil pie (vegan)
11:40  Start Dessert for Surveyors' seminar (Grand Ballroom A+B): 90 + 4 spare
         88  Fruit salad
          6  Fruit salad (vegan)
12:10  Send Main to Surveyors' seminar (Grand Ballroom A+B): 94 portions, buffet
12:10  Send Dessert to Surveyors' seminar (Grand Ballroom A+B): 94 portions, buffet
15:10  Start Canapés for Wedding drinks (Garden Room): 170 + 0 spare
         170  Canapé selection
15:45  Start Main for Wedding dinner (Grand Ballroom): 180 + 6 spare
         173  Beef Wellington
           8  Stuffed squash (vegan)
           5  Roast sirloin (gluten-free)
16:40  Send Canapés to Wedding drinks (Garden Room): 170 portions, passed
17:20  Start Starter for Wedding dinner (Grand Ballroom): 180 + 6 spare
         173  Crab bisque
           8  Gazpacho (vegan)
           5  Crab bisque (gluten-free)
18:20  Send Starter to Wedding dinner (Grand Ballroom): 186 portions, plated
18:30  Start Dessert for Wedding dinner (Grand Ballroom): 180 + 6 spare
         173  Lemon tart
           8  Sorbet (vegan)
           5  NO DISH ON THE MENU (gluten-free)
18:45  Send Main to Wedding dinner (Grand Ballroom): 186 portions, plated
19:30  Send Dessert to Wedding dinner (Grand Ballroom): 186 portions, plated

Portions for the day
--------------------
173  Beef Wellington
170  Canapé selection
 88  Chicken pie
173  Crab bisque
  5  Crab bisque (gluten-free)
 88  Fruit salad
  6  Fruit salad (vegan)
  8  Gazpacho (vegan)
173  Lemon tart
  6  Lentil pie (vegan)
  5  NO DISH ON THE MENU (gluten-free)
  5  Roast sirloin (gluten-free)
  8  Sorbet (vegan)
  8  Stuffed squash (vegan)


BAR SHEET: Harbour Hotel, Saturday 2027-06-12
=============================================

Schedule
--------
16:00    Stock 2 counters for Wedding drinks (Garden Room): 3 bartenders
            27  bottles of soft drinks
           128  bottles of beer
            39  bottles of wine
16:30    Open the bar at Wedding drinks (Garden Room): beer and wine
17:36    Stock 2 counters for Wedding dinner (Grand Ballroom): 3 bartenders (held from 17:30)
            79  bottles of soft drinks
           252  bottles of beer
            76  bottles of wine
            20  bottles of spirits
18:00    Close the bar at Wedding drinks (Garden Room)
18:00    Open the bar at Wedding dinner (Grand Ballroom): full bar
00:00+1  Close the bar at Wedding dinner (Grand Ballroom)

From the cellar
---------------
380  bottles of beer
106  bottles of soft drinks
 20  bottles of spirits
115  bottles of wine


SETUP SHEET: Harbour Hotel, Saturday 2027-06-12
===============================================

Schedule
--------
07:52    Set Grand Ballroom A+B for Surveyors' seminar: classroom, 90 guests (by 08:30)
           Open the wall between A and B
                           Found  Out  Stays  In  Total  in A  in B
           trestle tables      0    0      0  36     36    15    21
           chairs              0    0      0  90     90    37    53
           stage decks         0    0      0   2      2     2     0
           lecterns            0    0      0   1      1     1     0
13:30    Divide Grand Ballroom A+B, after Surveyors' seminar (by 13:40)
           Close the wall between A and B
13:40    Take out of Grand Ballroom B+C, before Wedding ceremony (by 13:51)
           21  trestle tables
14:34    Set Grand Ballroom B+C for Wedding ceremony: theatre, 180 guests (by 15:00)
           Open the wall between B and C
                           Found  Out  Stays   In  Total  in B  in C
           trestle tables     21   21      0    0      0     0     0
           chairs             53    0     53  127    180   100    80
           stage decks         0    0      0    4      4     4     0
           lecterns            0    0      0    1      1     1     0
15:49    Set Garden Room for Wedding drinks: reception, 170 guests (by 16:00)
                            Found  Out  Stays  In  Total
           cocktail tables      0    0      0  22     22
           bar counters         0    0      0   2      2
16:30    Take out of Grand Ballroom, before Wedding dinner (by 16:44)
           14  trestle tables
           37  chairs
            2  stage decks
            2  lecterns
16:44    Set Grand Ballroom for Wedding dinner: rounds, 180 guests (by 17:36)
           Open the wall between A and B
                               Found  Out  Stays  In  Total  in A  in B  in C
           round tables            0    0      0  18     18     3     8     7
           trestle tables         15   14      1   0      1     0     0     1
           chairs                217   37    180   0    180    30    80    70
           bar counters            0    0      0   2      2     2     0     0
           stage decks             6    2      4   0      4     4     0     0
           dance floor panels      0    0      0  36     36    36     0     0
           lecterns                2    2      0   0      0     0     0     0
18:00    Clear Garden Room, after Wedding drinks (by 18:11)
           22  cocktail tables
            2  bar counters
00:30+1  Divide Grand Ballroom, after Wedding dinner (by 00:50+1)
           Close the wall between A and B
           Close the wall between B and C
00:50+1  Clear Grand Ballroom, after Wedding dinner (by 01:45+1)
            18  round tables
             1  trestle tables
           180  chairs
             2  bar counters
             4  stage decks
            36  dance floor panels


LINEN SHEET: Harbour Hotel, Saturday 2027-06-12
===============================================

Schedule
--------
08:30    Lay Surveyors' seminar (Grand Ballroom A+B)
           36  white trestle cloths
           94  white napkins
13:30    Collect from Surveyors' seminar (Grand Ballroom A+B): 130 pieces
16:00    Lay Wedding drinks (Garden Room)
            22  white cocktail cloths
           170  white napkins
17:36    Lay Wedding dinner (Grand Ballroom)
            18  ivory round cloths
             1  ivory trestle cloths
           186  ivory napkins
18:00    Collect from Wedding drinks (Garden Room): 192 pieces
00:30+1  Collect from Wedding dinner (Grand Ballroom): 205 pieces

Linen for the day
-----------------
186  ivory napkins
 18  ivory round cloths
  1  ivory trestle cloths
 22  white cocktail cloths
264  white napkins
 36  white trestle cloths


SERVICE SHEET: Harbour Hotel, Saturday 2027-06-12
=================================================

Schedule
--------
08:30    Brief 3 servers for Surveyors' seminar (Grand Ballroom A+B)
           Working lunch, buffet
09:00    Open the doors for Surveyors' seminar (Grand Ballroom A+B): 90 guests
12:30    Put out Main at Surveyors' seminar (Grand Ballroom A+B): Chicken pie
           6  Lentil pie (vegan)
12:30    Put out Dessert at Surveyors' seminar (Grand Ballroom A+B): Fruit salad
           6  Fruit salad (vegan)
13:30    Clear the meal at Surveyors' seminar (Grand Ballroom A+B)
13:30    See the guests out of Surveyors' seminar (Grand Ballroom A+B)
15:00    Brief 2 servers for Wedding ceremony (Grand Ballroom B+C)
15:30    Open the doors for Wedding ceremony (Grand Ballroom B+C): 180 guests
16:00    Brief 7 servers for Wedding drinks (Garden Room)
           Canapés, passed
16:30    See the guests out of Wedding ceremony (Grand Ballroom B+C)
16:30    Open the doors for Wedding drinks (Garden Room): 170 guests
16:45    Serve Canapés at Wedding drinks (Garden Room): Canapé selection
17:30    Clear the meal at Wedding drinks (Garden Room)
17:30    Brief 12 servers for Wedding dinner (Grand Ballroom)
           Wedding dinner, plated
18:00    See the guests out of Wedding drinks (Garden Room)
18:00    Open the doors for Wedding dinner (Grand Ballroom): 180 guests
18:30    Serve Starter at Wedding dinner (Grand Ballroom): Crab bisque
           8  Gazpacho (vegan)
           5  Crab bisque (gluten-free)
18:55    Serve Main at Wedding dinner (Grand Ballroom): Beef Wellington
           8  Stuffed squash (vegan)
           5  Roast sirloin (gluten-free)
19:40    Serve Dessert at Wedding dinner (Grand Ballroom): Lemon tart
           8  Sorbet (vegan)
           5  NO DISH ON THE MENU (gluten-free)
20:10    Clear the meal at Wedding dinner (Grand Ballroom)
00:30+1  See the guests out of Wedding dinner (Grand Ballroom)


MANAGER SHEET: Harbour Hotel, Saturday 2027-06-12
=================================================

Shortages
---------
17:36  Short of ivory napkins by 6: 186 needed at 17:36, and the hotel has 180
         186  Wedding dinner (Grand Ballroom)
19:40  No gluten-free Dessert on the menu for Wedding dinner (Grand Ballroom): 5 guests

Tight turnovers
---------------
18:00  Wedding dinner (Grand Ballroom) is ready at 17:36: 24 minutes to spare
         Follows Surveyors' seminar (Grand Ballroom A+B), which ends at 13:30
         Follows Wedding ceremony (Grand Ballroom B+C), which ends at 16:30
         The crew can start at 16:30, and needs 66 minutes

Functions
---------
09:00 to 13:30    Surveyors' seminar  Grand Ballroom A+B  90 guests
15:30 to 16:30    Wedding ceremony    Grand Ballroom B+C  180 guests
16:30 to 18:00    Wedding drinks      Garden Room         170 guests
18:00 to 00:30+1  Wedding dinner      Grand Ballroom      180 guests
