{"steps":[
{"planned":{"name":"quote","action":"do quote","policy":{"timeout":30000,"attempts":3,"first_delay":1000,"max_delay":3600000},"undo":"not_needed","rank":-2},"forward":{"phase":"ready","sent":0,"in_doubt":[],"setbacks":0},"backward":{"phase":"ready","sent":0,"in_doubt":[],"setbacks":0}},
{"planned":{"name":"book","action":"do book","policy":{"timeout":10000,"attempts":2,"first_delay":1000,"max_delay":3600000},"undo":{"by":["undo book",{"timeout":90000,"attempts":4,"first_delay":1500,"max_delay":5000}]},"rank":-1},"forward":{"phase":"ready","sent":0,"in_doubt":[],"setbacks":0},"backward":{"phase":"ready","sent":0,"in_doubt":[],"setbacks":0}},
{"planned":{"name":"pay","action":"do pay","policy":{"timeout":10000,"attempts":1,"first_delay":1000,"max_delay":3600000},"undo":"impossible","rank":-3},"forward":{"phase":"ready","sent":0,"in_doubt":[],"setbacks":0},"backward":{"phase":"ready","sent":0,"in_doubt":[],"setbacks":0}}]}
