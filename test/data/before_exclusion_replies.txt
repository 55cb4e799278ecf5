{"awarded_at":"2027-01-06T17:37:30.697Z","lots":[{"lot":1,"title":"Lot 1","winner":"acme"},{"lot":2,"title":"Lot 2","winner":"acme"},{"lot":3,"title":"Lot 3","winner":"bolt"},{"lot":4,"title":"Lot 4","winner":null}]}
{"lots":[{"lot":1,"outcome":"won","explanation":"You won this lot.","price_cents":81000,"mean_marks":[60.00],"quality_points":24.00,"points":35.40,"winner":{"name":"acme","points":35.40}},{"lot":2,"outcome":"won","explanation":"You won this lot.","price_cents":81000,"mean_marks":[60.00],"quality_points":24.00,"points":35.40,"winner":{"name":"acme","points":35.40}},{"lot":3,"outcome":"outscored","explanation":"The winner earned more points on this lot.","price_cents":100000,"mean_marks":[0.00],"quality_points":0.00,"points":0.00,"winner":{"name":"bolt","points":33.00}}],"bundles":[{"lots":[1,2],"discount_percent":10.00,"won_whole":true}]}
{"lots":[{"lot":1,"outcome":"outscored","explanation":"The winner earned more points on this lot.","price_cents":85000,"mean_marks":[60.00],"quality_points":24.00,"points":33.00,"winner":{"name":"acme","points":35.40}},{"lot":3,"outcome":"won","explanation":"You won this lot.","price_cents":85000,"mean_marks":[60.00],"quality_points":24.00,"points":33.00,"winner":{"name":"bolt","points":33.00}}],"bundles":[]}
