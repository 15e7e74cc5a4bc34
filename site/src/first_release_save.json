{"household":{"family":"moreno","gaits":[{"pace":830,"unevenness":0,"roll":85,"scuff":195},{"pace":610,"unevenness":40,"roll":125,"scuff":130},{"pace":500,"unevenness":80,"roll":165,"scuff":65},{"pace":720,"unevenness":120,"roll":45,"scuff":0}]},"met":["gran","mother","father","child"],"blocks":[["monday",{"household":{"family":"moreno","gaits":[{"pace":830,"unevenness":0,"roll":85,"scuff":195},{"pace":610,"unevenness":40,"roll":125,"scuff":130},{"pace":500,"unevenness":80,"roll":165,"scuff":65},{"pace":720,"unevenness":120,"roll":45,"scuff":0}]},"evening":"monday","visits":[{"walker":{"member":"father"},"setting":{"shoes":"sneakers","floor":"wood","bag":"nothing"}},{"walker":{"member":"father"},"setting":{"shoes":"boots","floor":"wood","bag":"nothing"}},{"walker":{"member":"gran"},"setting":{"shoes":"sneakers","floor":"wood","bag":"nothing"}},{"walker":{"stranger":{"pace":772,"unevenness":8,"roll":57,"scuff":65}},"setting":{"shoes":"boots","floor":"wood","bag":"nothing"}},{"walker":{"member":"father"},"setting":{"shoes":"boots","floor":"wood","bag":"nothing"}},{"walker":{"member":"mother"},"setting":{"shoes":"sneakers","floor":"wood","bag":"nothing"}},{"walker":{"member":"child"},"setting":{"shoes":"sneakers","floor":"wood","bag":"nothing"}},{"walker":{"stranger":{"pace":610,"unevenness":120,"roll":46,"scuff":15}},"setting":{"shoes":"heels","floor":"wood","bag":"nothing"}},{"walker":{"member":"mother"},"setting":{"shoes":"heels","floor":"wood","bag":"nothing"}},{"walker":{"stranger":{"pace":808,"unevenness":40,"roll":58,"scuff":8}},"setting":{"shoes":"clogs","floor":"wood","bag":"nothing"}},{"walker":{"member":"father"},"setting":{"shoes":"boots","floor":"wood","bag":"nothing"}},{"walker":{"stranger":{"pace":542,"unevenness":59,"roll":45,"scuff":194}},"setting":{"shoes":"wellies","floor":"wood","bag":"nothing"}}],"answers":["bark",{"name":"gran"}]}]]}
