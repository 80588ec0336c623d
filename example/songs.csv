title,key,tempo,duration,energy,singer,tags
Johnny B. Goode,Bb,168,2:45,high,Marcus,rock;50s
Mr. Brightside,Db,148,3:45,high,Marcus,rock;singalong
Valerie,Eb,106,3:40,medium,Dana,soul
Superstition,Ebm,100,4:25,medium,Marcus,funk
September,A,126,3:35,high,Dana,funk;singalong
Proud Mary,D,171,4:55,high,Dana,soul
Wonderful Tonight,G,95,3:45,low,Marcus,ballad
At Last,F,87,3:00,low,Dana,ballad;soul
Landslide,Eb,80,3:20,low,Dana,ballad
Brown Eyed Girl,G,150,3:05,medium,Marcus,singalong
Sweet Caroline,B,127,3:25,medium,Marcus,singalong
Don't Stop Believin',E,119,4:10,high,Dana,rock;singalong
Mustang Sally,C,110,4:00,medium,Marcus,soul
Long Train Runnin',Gm,117,3:30,medium,Marcus,rock;funk
Dancing Queen,A,101,3:50,medium,Dana,disco
I Will Survive,Am,117,3:20,high,Dana,disco
"Signed, Sealed, Delivered",F,109,2:40,medium,Dana,soul
Twist and Shout,D,125,2:35,high,Marcus,rock
Ain't No Sunshine,Am,78,2:10,low,Marcus,ballad;soul
Walking on Sunshine,Bb,110,4:00,high,Dana,
