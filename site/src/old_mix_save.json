{"household":{"family":"okafor","gaits":[{"pace":830,"unevenness":120,"roll":165,"scuff":195},{"pace":500,"unevenness":0,"roll":85,"scuff":65},{"pace":610,"unevenness":40,"roll":125,"scuff":130},{"pace":720,"unevenness":80,"roll":45,"scuff":0}]},"met":["gran","mother","father","child"],"blocks":[["monday",{"household":{"family":"okafor","gaits":[{"pace":830,"unevenness":120,"roll":165,"scuff":195},{"pace":500,"unevenness":0,"roll":85,"scuff":65},{"pace":610,"unevenness":40,"roll":125,"scuff":130},{"pace":720,"unevenness":80,"roll":45,"scuff":0}]},"evening":"monday","visits":[{"walker":{"member":"father"},"setting":{"shoes":"sneakers","floor":"wood","bag":"nothing"}},{"walker":{"member":"father"},"setting":{"shoes":"boots","floor":"wood","bag":"nothing"}},{"walker":{"member":"gran"},"setting":{"shoes":"sneakers","floor":"wood","bag":"nothing"}},{"walker":{"stranger":{"pace":500,"unevenness":120,"roll":45,"scuff":130}},"setting":{"shoes":"boots","floor":"wood","bag":"nothing"}},{"walker":{"member":"father"},"setting":{"shoes":"boots","floor":"wood","bag":"nothing"}},{"walker":{"member":"mother"},"setting":{"shoes":"sneakers","floor":"wood","bag":"nothing"}},{"walker":{"member":"child"},"setting":{"shoes":"sneakers","floor":"wood","bag":"nothing"}},{"walker":{"stranger":{"pace":500,"unevenness":40,"roll":45,"scuff":195}},"setting":{"shoes":"boots","floor":"wood","bag":"nothing"}},{"walker":{"member":"mother"},"setting":{"shoes":"heels","floor":"wood","bag":"nothing"}},{"walker":{"stranger":{"pace":610,"unevenness":0,"roll":45,"scuff":195}},"setting":{"shoes":"clogs","floor":"wood","bag":"nothing"}},{"walker":{"member":"father"},"setting":{"shoes":"boots","floor":"wood","bag":"nothing"}},{"walker":{"stranger":{"pace":500,"unevenness":120,"roll":45,"scuff":130}},"setting":{"shoes":"wellies","floor":"wood","bag":"nothing"}}],"answers":[{"name":"father"},{"name":"father"},{"name":"gran"},"bark",{"name":"father"},{"name":"mother"},{"name":"child"},"bark",{"name":"mother"},"bark",{"name":"father"},"bark"]}],["friday",{"household":{"family":"okafor","gaits":[{"pace":830,"unevenness":120,"roll":165,"scuff":195},{"pace":500,"unevenness":0,"roll":85,"scuff":65},{"pace":610,"unevenness":40,"roll":125,"scuff":130},{"pace":720,"unevenness":80,"roll":45,"scuff":0}]},"evening":"friday","visits":[{"walker":{"member":"child"},"setting":{"shoes":"slippers","floor":"wood","bag":"groceries"}},{"walker":{"member":"gran"},"setting":{"shoes":"sneakers","floor":"wood","bag":"bottles"}},{"walker":{"member":"gran"},"setting":{"shoes":"boots","floor":"stone","bag":"bottles"}},{"walker":{"member":"father"},"setting":{"shoes":"slippers","floor":"carpet","bag":"nothing"}},{"walker":{"member":"mother"},"setting":{"shoes":"wellies","floor":"carpet","bag":"groceries"}},{"walker":{"member":"father"},"setting":{"shoes":"wellies","floor":"wood","bag":"nothing"}},{"walker":{"stranger":{"pace":610,"unevenness":40,"roll":125,"scuff":53}},"setting":{"shoes":"sneakers","floor":"carpet","bag":"groceries"}},{"walker":{"member":"gran"},"setting":{"shoes":"boots","floor":"carpet","bag":"groceries"}},{"walker":{"stranger":{"pace":500,"unevenness":106,"roll":85,"scuff":65}},"setting":{"shoes":"slippers","floor":"carpet","bag":"groceries"}},{"walker":{"stranger":{"pace":687,"unevenness":120,"roll":165,"scuff":195}},"setting":{"shoes":"heels","floor":"carpet","bag":"nothing"}},{"walker":{"member":"father"},"setting":{"shoes":"sneakers","floor":"carpet","bag":"groceries"}},{"walker":{"stranger":{"pace":500,"unevenness":0,"roll":158,"scuff":65}},"setting":{"shoes":"sneakers","floor":"carpet","bag":"nothing"}}],"answers":["bark"]}]]}
