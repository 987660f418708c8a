{"steps":[
{"planned":{"name":"flight","action":{"book":"flight"},"policy":{"timeout":1000,"attempts":3,"first_delay":200,"max_delay":3600000},"undo":{"by":[{"cancel":"flight"},{"timeout":1000,"attempts":3,"first_delay":200,"max_delay":3600000}]},"rank":2},"forward":{"phase":{"succeeded":"flight-42"},"sent":1,"in_doubt":[1],"setbacks":0},"backward":{"phase":"ready","sent":0,"in_doubt":[],"setbacks":0}},
{"planned":{"name":"hotel","action":{"book":"hotel"},"policy":{"timeout":1000,"attempts":3,"first_delay":200,"max_delay":3600000},"undo":{"by":[{"cancel":"hotel"},{"timeout":1000,"attempts":3,"first_delay":200,"max_delay":3600000}]},"rank":0},"forward":{"phase":{"awaiting":"2027-01-06T14:43:06.871035Z"},"sent":1,"in_doubt":[1],"setbacks":0},"backward":{"phase":"ready","sent":0,"in_doubt":[],"setbacks":0}},
{"planned":{"name":"second hotel","action":{"book":"second hotel"},"policy":{"timeout":1000,"attempts":3,"first_delay":200,"max_delay":3600000},"undo":{"by":[{"cancel":"second hotel"},{"timeout":1000,"attempts":3,"first_delay":200,"max_delay":3600000}]},"rank":1},"forward":{"phase":"ready","sent":0,"in_doubt":[],"setbacks":0},"backward":{"phase":"ready","sent":0,"in_doubt":[],"setbacks":0}},
{"planned":{"name":"payment","action":{"charge":"declined"},"policy":{"timeout":30000,"attempts":3,"first_delay":1000,"max_delay":3600000},"undo":"impossible","rank":3},"forward":{"phase":"ready","sent":0,"in_doubt":[],"setbacks":0},"backward":{"phase":"ready","sent":0,"in_doubt":[],"setbacks":0}},
{"planned":{"name":"itinerary","action":"send_itinerary","policy":{"timeout":30000,"attempts":10,"first_delay":1000,"max_delay":3600000},"undo":"not_needed","rank":4},"forward":{"phase":"ready","sent":0,"in_doubt":[],"setbacks":0},"backward":{"phase":"ready","sent":0,"in_doubt":[],"setbacks":0}}]
,"alternatives":[{"span":{"start":1,"end":2,"choice_end":3},"fate":"kept"},{"span":{"start":4,"end":5,"choice_end":5},"fate":"kept"}]}
