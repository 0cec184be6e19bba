{"adults":[{"id":337,"name":"Echo 8","birth":{"brood":84,"worn_from":"Pip 8","carried_from":"Quince 8"},"worn":[{"pattern":"zigzag","form":"bare","history":[{"wild":1}]},{"pattern":"zigzag","form":"legs","history":[]},{"pattern":"zigzag","form":"bud","history":[{"slip":[54,"Medlar 5"]}]},{"pattern":"zigzag","form":"bare","history":[{"wild":2}]},{"pattern":"wave","form":"bare","history":[{"wild":1}]},{"pattern":"wave","form":"legs","history":[]},{"pattern":"wave","form":"bud","history":[{"slip":[21,"Mote 2"]}]},{"pattern":"wave","form":"legs","history":[{"slip":[50,"Heather 5"]}]},{"pattern":"wave","form":"legs","history":[{"slip":[21,"Mote 2"]},{"slip":[84,"Pip 8"]}]},{"pattern":"wave","form":"legs","history":[{"slip":[50,"Heather 5"]},{"slip":[84,"Pip 8"]}]},{"pattern":"wave","form":"legs","history":[{"slip":[27,"Woad"]}]},{"pattern":"wave","form":"bare","history":[{"wild":2}]},{"pattern":"spot","form":"bare","history":[{"wild":1}]},{"pattern":"spot","form":"bud","history":[]},{"pattern":"spot","form":"bud","history":[{"slip":[70,"Lupin 6"]}]},{"pattern":"spot","form":"bud","history":[{"slip":[1,"Sorrel"]}]},{"pattern":"spot","form":"legs","history":[{"slip":[1,"Sorrel"]},{"slip":[14,"Bobbin 2"]}]},{"pattern":"spot","form":"bare","history":[{"wild":2}]}],"carried":[{"pattern":"zigzag","form":"bare","history":[{"wild":1}]},{"pattern":"zigzag","form":"legs","history":[]},{"pattern":"zigzag","form":"bare","history":[{"wild":2}]},{"pattern":"wave","form":"bare","history":[{"wild":1}]},{"pattern":"wave","form":"legs","history":[]},{"pattern":"wave","form":"legs","history":[{"slip":[21,"Mote 2"]}]},{"pattern":"wave","form":"legs","history":[{"slip":[50,"Heather 5"]}]},{"pattern":"wave","form":"legs","history":[{"slip":[27,"Woad"]}]},{"pattern":"wave","form":"bare","history":[{"wild":2}]},{"pattern":"spot","form":"bare","history":[{"wild":1}]},{"pattern":"spot","form":"bud","history":[]},{"pattern":"spot","form":"bud","history":[{"slip":[70,"Lupin 6"]}]},{"pattern":"spot","form":"bud","history":[{"slip":[1,"Sorrel"]}]},{"pattern":"spot","form":"legs","history":[{"slip":[1,"Sorrel"]},{"slip":[14,"Bobbin 2"]}]},{"pattern":"spot","form":"bare","history":[{"wild":2}]}]},{"id":281,"name":"Clove 7","birth":{"brood":70,"worn_from":"Orris 5","carried_from":"Lupin 6"},"worn":[{"pattern":"zigzag","form":"bare","history":[{"wild":1}]},{"pattern":"zigzag","form":"legs","history":[]},{"pattern":"zigzag","form":"legs","history":[{"slip":[54,"Medlar 5"]}]},{"pattern":"zigzag","form":"bare","history":[{"wild":2}]},{"pattern":"wave","form":"bare","history":[{"wild":1}]},{"pattern":"wave","form":"legs","history":[]},{"pattern":"wave","form":"legs","history":[{"slip":[21,"Mote 2"]}]},{"pattern":"wave","form":"legs","history":[{"slip":[50,"Heather 5"]}]},{"pattern":"wave","form":"legs","history":[{"slip":[49,"Echo 2"]}]},{"pattern":"wave","form":"bare","history":[{"wild":2}]},{"pattern":"spot","form":"bare","history":[{"wild":1}]},{"pattern":"spot","form":"bud","history":[]},{"pattern":"spot","form":"legs","history":[{"slip":[1,"Sorrel"]}]},{"pattern":"spot","form":"legs","history":[{"slip":[1,"Sorrel"]},{"slip":[14,"Bobbin 2"]}]},{"pattern":"spot","form":"bare","history":[{"wild":2}]}],"carried":[{"pattern":"zigzag","form":"legs","history":[]},{"pattern":"wave","form":"bare","history":[{"wild":1}]},{"pattern":"wave","form":"legs","history":[]},{"pattern":"wave","form":"legs","history":[{"slip":[27,"Woad"]}]},{"pattern":"wave","form":"bare","history":[{"wild":2}]},{"pattern":"spot","form":"bare","history":[{"wild":1}]},{"pattern":"spot","form":"bud","history":[]},{"pattern":"spot","form":"bud","history":[{"slip":[70,"Lupin 6"]}]},{"pattern":"spot","form":"bud","history":[{"slip":[1,"Sorrel"]}]},{"pattern":"spot","form":"legs","history":[{"slip":[1,"Sorrel"]},{"slip":[14,"Bobbin 2"]}]},{"pattern":"spot","form":"bare","history":[{"wild":2}]}]},{"id":0,"name":"Burdock","worn":[{"pattern":"zigzag","form":"bare","history":[{"wild":1}]},{"pattern":"zigzag","form":"legs","history":[]},{"pattern":"zigzag","form":"bare","history":[{"wild":2}]},{"pattern":"wave","form":"bare","history":[{"wild":1}]},{"pattern":"wave","form":"legs","history":[]},{"pattern":"wave","form":"bare","history":[{"wild":2}]},{"pattern":"spot","form":"legs","history":[]}],"carried":[{"pattern":"zigzag","form":"bare","history":[{"wild":1}]},{"pattern":"zigzag","form":"legs","history":[]},{"pattern":"zigzag","form":"bare","history":[{"wild":2}]},{"pattern":"wave","form":"bare","history":[{"wild":1}]},{"pattern":"wave","form":"legs","history":[]},{"pattern":"wave","form":"bare","history":[{"wild":2}]},{"pattern":"spot","form":"legs","history":[]}]},{"id":1,"name":"Sorrel","worn":[{"pattern":"zigzag","form":"legs","history":[]},{"pattern":"wave","form":"bare","history":[{"wild":1}]},{"pattern":"wave","form":"legs","history":[]},{"pattern":"wave","form":"bare","history":[{"wild":2}]},{"pattern":"spot","form":"bare","history":[{"wild":1}]},{"pattern":"spot","form":"legs","history":[]},{"pattern":"spot","form":"bare","history":[{"wild":2}]}],"carried":[{"pattern":"zigzag","form":"legs","history":[]},{"pattern":"wave","form":"bare","history":[{"wild":1}]},{"pattern":"wave","form":"legs","history":[]},{"pattern":"wave","form":"bare","history":[{"wild":2}]},{"pattern":"spot","form":"bare","history":[{"wild":1}]},{"pattern":"spot","form":"legs","history":[]},{"pattern":"spot","form":"bare","history":[{"wild":2}]}]},{"id":2,"name":"Teasel","worn":[{"pattern":"zigzag","form":"bare","history":[{"wild":1}]},{"pattern":"zigzag","form":"legs","history":[]},{"pattern":"zigzag","form":"bare","history":[{"wild":2}]},{"pattern":"wave","form":"legs","history":[]},{"pattern":"spot","form":"bare","history":[{"wild":1}]},{"pattern":"spot","form":"legs","history":[]},{"pattern":"spot","form":"bare","history":[{"wild":2}]}],"carried":[{"pattern":"zigzag","form":"bare","history":[{"wild":1}]},{"pattern":"zigzag","form":"legs","history":[]},{"pattern":"zigzag","form":"bare","history":[{"wild":2}]},{"pattern":"wave","form":"legs","history":[]},{"pattern":"spot","form":"bare","history":[{"wild":1}]},{"pattern":"spot","form":"legs","history":[]},{"pattern":"spot","form":"bare","history":[{"wild":2}]}]}],"mother":{"parent":{"id":337,"name":"Echo 8","birth":{"brood":84,"worn_from":"Pip 8","carried_from":"Quince 8"},"worn":[{"pattern":"zigzag","form":"bare","history":[{"wild":1}]},{"pattern":"zigzag","form":"legs","history":[]},{"pattern":"zigzag","form":"bud","history":[{"slip":[54,"Medlar 5"]}]},{"pattern":"zigzag","form":"bare","history":[{"wild":2}]},{"pattern":"wave","form":"bare","history":[{"wild":1}]},{"pattern":"wave","form":"legs","history":[]},{"pattern":"wave","form":"bud","history":[{"slip":[21,"Mote 2"]}]},{"pattern":"wave","form":"legs","history":[{"slip":[50,"Heather 5"]}]},{"pattern":"wave","form":"legs","history":[{"slip":[21,"Mote 2"]},{"slip":[84,"Pip 8"]}]},{"pattern":"wave","form":"legs","history":[{"slip":[50,"Heather 5"]},{"slip":[84,"Pip 8"]}]},{"pattern":"wave","form":"legs","history":[{"slip":[27,"Woad"]}]},{"pattern":"wave","form":"bare","history":[{"wild":2}]},{"pattern":"spot","form":"bare","history":[{"wild":1}]},{"pattern":"spot","form":"bud","history":[]},{"pattern":"spot","form":"bud","history":[{"slip":[70,"Lupin 6"]}]},{"pattern":"spot","form":"bud","history":[{"slip":[1,"Sorrel"]}]},{"pattern":"spot","form":"legs","history":[{"slip":[1,"Sorrel"]},{"slip":[14,"Bobbin 2"]}]},{"pattern":"spot","form":"bare","history":[{"wild":2}]}],"carried":[{"pattern":"zigzag","form":"bare","history":[{"wild":1}]},{"pattern":"zigzag","form":"legs","history":[]},{"pattern":"zigzag","form":"bare","history":[{"wild":2}]},{"pattern":"wave","form":"bare","history":[{"wild":1}]},{"pattern":"wave","form":"legs","history":[]},{"pattern":"wave","form":"legs","history":[{"slip":[21,"Mote 2"]}]},{"pattern":"wave","form":"legs","history":[{"slip":[50,"Heather 5"]}]},{"pattern":"wave","form":"legs","history":[{"slip":[27,"Woad"]}]},{"pattern":"wave","form":"bare","history":[{"wild":2}]},{"pattern":"spot","form":"bare","history":[{"wild":1}]},{"pattern":"spot","form":"bud","history":[]},{"pattern":"spot","form":"bud","history":[{"slip":[70,"Lupin 6"]}]},{"pattern":"spot","form":"bud","history":[{"slip":[1,"Sorrel"]}]},{"pattern":"spot","form":"legs","history":[{"slip":[1,"Sorrel"]},{"slip":[14,"Bobbin 2"]}]},{"pattern":"spot","form":"bare","history":[{"wild":2}]}]},"crossing":{"top":8,"bottom":5}},"father":{"parent":{"id":281,"name":"Clove 7","birth":{"brood":70,"worn_from":"Orris 5","carried_from":"Lupin 6"},"worn":[{"pattern":"zigzag","form":"bare","history":[{"wild":1}]},{"pattern":"zigzag","form":"legs","history":[]},{"pattern":"zigzag","form":"legs","history":[{"slip":[54,"Medlar 5"]}]},{"pattern":"zigzag","form":"bare","history":[{"wild":2}]},{"pattern":"wave","form":"bare","history":[{"wild":1}]},{"pattern":"wave","form":"legs","history":[]},{"pattern":"wave","form":"legs","history":[{"slip":[21,"Mote 2"]}]},{"pattern":"wave","form":"legs","history":[{"slip":[50,"Heather 5"]}]},{"pattern":"wave","form":"legs","history":[{"slip":[49,"Echo 2"]}]},{"pattern":"wave","form":"bare","history":[{"wild":2}]},{"pattern":"spot","form":"bare","history":[{"wild":1}]},{"pattern":"spot","form":"bud","history":[]},{"pattern":"spot","form":"legs","history":[{"slip":[1,"Sorrel"]}]},{"pattern":"spot","form":"legs","history":[{"slip":[1,"Sorrel"]},{"slip":[14,"Bobbin 2"]}]},{"pattern":"spot","form":"bare","history":[{"wild":2}]}],"carried":[{"pattern":"zigzag","form":"legs","history":[]},{"pattern":"wave","form":"bare","history":[{"wild":1}]},{"pattern":"wave","form":"legs","history":[]},{"pattern":"wave","form":"legs","history":[{"slip":[27,"Woad"]}]},{"pattern":"wave","form":"bare","history":[{"wild":2}]},{"pattern":"spot","form":"bare","history":[{"wild":1}]},{"pattern":"spot","form":"bud","history":[]},{"pattern":"spot","form":"bud","history":[{"slip":[70,"Lupin 6"]}]},{"pattern":"spot","form":"bud","history":[{"slip":[1,"Sorrel"]}]},{"pattern":"spot","form":"legs","history":[{"slip":[1,"Sorrel"]},{"slip":[14,"Bobbin 2"]}]},{"pattern":"spot","form":"bare","history":[{"wild":2}]}]},"crossing":{"top":7,"bottom":2}},"young":[{"caterpillar":{"id":335,"name":"Noodle 8","birth":{"brood":84,"worn_from":"Quince 8","carried_from":"Pip 8"},"worn":[{"pattern":"zigzag","form":"bare","history":[{"wild":1}]},{"pattern":"zigzag","form":"bud","history":[]},{"pattern":"zigzag","form":"legs","history":[{"slip":[54,"Medlar 5"]}]},{"pattern":"zigzag","form":"bare","history":[{"wild":2}]},{"pattern":"wave","form":"bare","history":[{"wild":1}]},{"pattern":"wave","form":"legs","history":[{"slip":[50,"Heather 5"]}]},{"pattern":"wave","form":"legs","history":[{"slip":[50,"Heather 5"]},{"slip":[72,"Heather 7"]}]},{"pattern":"wave","form":"legs","history":[{"slip":[49,"Echo 2"]}]},{"pattern":"wave","form":"bare","history":[{"wild":2}]},{"pattern":"spot","form":"bare","history":[{"wild":1}]},{"pattern":"spot","form":"bud","history":[]},{"pattern":"spot","form":"legs","history":[{"slip":[1,"Sorrel"]}]},{"pattern":"spot","form":"bud","history":[{"slip":[1,"Sorrel"]},{"slip":[14,"Bobbin 2"]}]},{"pattern":"spot","form":"bare","history":[{"wild":2}]}],"carried":[{"pattern":"zigzag","form":"bare","history":[{"wild":1}]},{"pattern":"zigzag","form":"legs","history":[]},{"pattern":"zigzag","form":"bud","history":[{"slip":[54,"Medlar 5"]}]},{"pattern":"zigzag","form":"bare","history":[{"wild":2}]},{"pattern":"wave","form":"bare","history":[{"wild":1}]},{"pattern":"wave","form":"legs","history":[]},{"pattern":"wave","form":"bud","history":[{"slip":[21,"Mote 2"]}]},{"pattern":"wave","form":"legs","history":[{"slip":[50,"Heather 5"]}]},{"pattern":"wave","form":"legs","history":[{"slip":[21,"Mote 2"]},{"slip":[84,"Pip 8"]}]},{"pattern":"wave","form":"legs","history":[{"slip":[50,"Heather 5"]},{"slip":[84,"Pip 8"]}]},{"pattern":"wave","form":"legs","history":[{"slip":[27,"Woad"]}]},{"pattern":"wave","form":"bare","history":[{"wild":2}]},{"pattern":"spot","form":"bare","history":[{"wild":1}]},{"pattern":"spot","form":"bud","history":[]},{"pattern":"spot","form":"bud","history":[{"slip":[70,"Lupin 6"]}]},{"pattern":"spot","form":"bud","history":[{"slip":[1,"Sorrel"]}]},{"pattern":"spot","form":"legs","history":[{"slip":[1,"Sorrel"]},{"slip":[14,"Bobbin 2"]}]},{"pattern":"spot","form":"bare","history":[{"wild":2}]}]},"smudged":[12,1],"is_raised":true},{"caterpillar":{"id":336,"name":"Bilberry 8","birth":{"brood":84,"worn_from":"Quince 8","carried_from":"Pip 8"},"worn":[{"pattern":"zigzag","form":"bare","history":[{"wild":1}]},{"pattern":"zigzag","form":"legs","history":[]},{"pattern":"zigzag","form":"bare","history":[{"wild":2}]},{"pattern":"wave","form":"bare","history":[{"wild":1}]},{"pattern":"wave","form":"legs","history":[]},{"pattern":"wave","form":"legs","history":[{"slip":[21,"Mote 2"]}]},{"pattern":"wave","form":"legs","history":[{"slip":[50,"Heather 5"]}]},{"pattern":"wave","form":"legs","history":[{"slip":[27,"Woad"]}]},{"pattern":"wave","form":"bare","history":[{"wild":2}]},{"pattern":"spot","form":"bare","history":[{"wild":1}]},{"pattern":"spot","form":"bud","history":[]},{"pattern":"spot","form":"bud","history":[{"slip":[70,"Lupin 6"]}]},{"pattern":"spot","form":"bud","history":[{"slip":[1,"Sorrel"]}]},{"pattern":"spot","form":"legs","history":[{"slip":[1,"Sorrel"]},{"slip":[14,"Bobbin 2"]}]},{"pattern":"spot","form":"bare","history":[{"wild":2}]}],"carried":[{"pattern":"zigzag","form":"bare","history":[{"wild":1}]},{"pattern":"zigzag","form":"legs","history":[]},{"pattern":"zigzag","form":"legs","history":[{"slip":[54,"Medlar 5"]}]},{"pattern":"zigzag","form":"bare","history":[{"wild":2}]},{"pattern":"wave","form":"bare","history":[{"wild":1}]},{"pattern":"wave","form":"legs","history":[]},{"pattern":"wave","form":"bare","history":[{"wild":2}]},{"pattern":"spot","form":"legs","history":[]}]},"smudged":[],"is_raised":true},{"caterpillar":{"id":337,"name":"Echo 8","birth":{"brood":84,"worn_from":"Pip 8","carried_from":"Quince 8"},"worn":[{"pattern":"zigzag","form":"bare","history":[{"wild":1}]},{"pattern":"zigzag","form":"legs","history":[]},{"pattern":"zigzag","form":"bud","history":[{"slip":[54,"Medlar 5"]}]},{"pattern":"zigzag","form":"bare","history":[{"wild":2}]},{"pattern":"wave","form":"bare","history":[{"wild":1}]},{"pattern":"wave","form":"legs","history":[]},{"pattern":"wave","form":"bud","history":[{"slip":[21,"Mote 2"]}]},{"pattern":"wave","form":"legs","history":[{"slip":[50,"Heather 5"]}]},{"pattern":"wave","form":"legs","history":[{"slip":[21,"Mote 2"]},{"slip":[84,"Pip 8"]}]},{"pattern":"wave","form":"legs","history":[{"slip":[50,"Heather 5"]},{"slip":[84,"Pip 8"]}]},{"pattern":"wave","form":"legs","history":[{"slip":[27,"Woad"]}]},{"pattern":"wave","form":"bare","history":[{"wild":2}]},{"pattern":"spot","form":"bare","history":[{"wild":1}]},{"pattern":"spot","form":"bud","history":[]},{"pattern":"spot","form":"bud","history":[{"slip":[70,"Lupin 6"]}]},{"pattern":"spot","form":"bud","history":[{"slip":[1,"Sorrel"]}]},{"pattern":"spot","form":"legs","history":[{"slip":[1,"Sorrel"]},{"slip":[14,"Bobbin 2"]}]},{"pattern":"spot","form":"bare","history":[{"wild":2}]}],"carried":[{"pattern":"zigzag","form":"bare","history":[{"wild":1}]},{"pattern":"zigzag","form":"legs","history":[]},{"pattern":"zigzag","form":"bare","history":[{"wild":2}]},{"pattern":"wave","form":"bare","history":[{"wild":1}]},{"pattern":"wave","form":"legs","history":[]},{"pattern":"wave","form":"legs","history":[{"slip":[21,"Mote 2"]}]},{"pattern":"wave","form":"legs","history":[{"slip":[50,"Heather 5"]}]},{"pattern":"wave","form":"legs","history":[{"slip":[27,"Woad"]}]},{"pattern":"wave","form":"bare","history":[{"wild":2}]},{"pattern":"spot","form":"bare","history":[{"wild":1}]},{"pattern":"spot","form":"bud","history":[]},{"pattern":"spot","form":"bud","history":[{"slip":[70,"Lupin 6"]}]},{"pattern":"spot","form":"bud","history":[{"slip":[1,"Sorrel"]}]},{"pattern":"spot","form":"legs","history":[{"slip":[1,"Sorrel"]},{"slip":[14,"Bobbin 2"]}]},{"pattern":"spot","form":"bare","history":[{"wild":2}]}]},"smudged":[],"is_raised":true},{"caterpillar":{"id":338,"name":"Fennel 8","birth":{"brood":84,"worn_from":"Pip 8","carried_from":"Quince 8"},"worn":[{"pattern":"zigzag","form":"bare","history":[{"wild":1}]},{"pattern":"zigzag","form":"legs","history":[]},{"pattern":"zigzag","form":"legs","history":[{"slip":[54,"Medlar 5"]}]},{"pattern":"zigzag","form":"bare","history":[{"wild":2}]},{"pattern":"wave","form":"bare","history":[{"wild":1}]},{"pattern":"wave","form":"bud","history":[]},{"pattern":"wave","form":"bare","history":[{"wild":2}]},{"pattern":"spot","form":"legs","history":[]}],"carried":[{"pattern":"zigzag","form":"bare","history":[{"wild":1}]},{"pattern":"zigzag","form":"legs","history":[]},{"pattern":"zigzag","form":"legs","history":[{"slip":[54,"Medlar 5"]}]},{"pattern":"zigzag","form":"bare","history":[{"wild":2}]},{"pattern":"wave","form":"bare","history":[{"wild":1}]},{"pattern":"wave","form":"legs","history":[{"slip":[50,"Heather 5"]}]},{"pattern":"wave","form":"legs","history":[{"slip":[50,"Heather 5"]},{"slip":[72,"Heather 7"]}]},{"pattern":"wave","form":"legs","history":[{"slip":[49,"Echo 2"]}]},{"pattern":"wave","form":"bare","history":[{"wild":2}]},{"pattern":"spot","form":"bare","history":[{"wild":1}]},{"pattern":"spot","form":"bud","history":[]},{"pattern":"spot","form":"legs","history":[{"slip":[1,"Sorrel"]}]},{"pattern":"spot","form":"legs","history":[{"slip":[1,"Sorrel"]},{"slip":[14,"Bobbin 2"]}]},{"pattern":"spot","form":"bare","history":[{"wild":2}]}]},"smudged":[5],"is_raised":false}],"broods":84,"finds":[{"breed":"spare_boots","caterpillar":{"id":5,"name":"Quince","birth":{"brood":1,"worn_from":"Sorrel","carried_from":"Burdock"},"worn":[{"pattern":"zigzag","form":"legs","history":[]},{"pattern":"wave","form":"bare","history":[{"wild":1}]},{"pattern":"wave","form":"legs","history":[]},{"pattern":"wave","form":"bare","history":[{"wild":2}]},{"pattern":"spot","form":"bare","history":[{"wild":1}]},{"pattern":"spot","form":"legs","history":[]},{"pattern":"spot","form":"legs","history":[{"slip":[1,"Sorrel"]}]},{"pattern":"spot","form":"bare","history":[{"wild":2}]}],"carried":[{"pattern":"zigzag","form":"bare","history":[{"wild":1}]},{"pattern":"zigzag","form":"bare","history":[{"wild":2}]},{"pattern":"wave","form":"bare","history":[{"wild":1}]},{"pattern":"wave","form":"legs","history":[]},{"pattern":"wave","form":"bare","history":[{"wild":2}]},{"pattern":"spot","form":"legs","history":[]}]}},{"breed":"night_light","caterpillar":{"id":130,"name":"Twill 3","birth":{"brood":32,"worn_from":"Vetch 2","carried_from":"Comfrey 2"},"worn":[{"pattern":"zigzag","form":"bare","history":[{"wild":1}]},{"pattern":"zigzag","form":"legs","history":[]},{"pattern":"zigzag","form":"bare","history":[{"wild":2}]},{"pattern":"wave","form":"bare","history":[{"wild":1}]},{"pattern":"wave","form":"legs","history":[]},{"pattern":"wave","form":"bare","history":[{"wild":2}]},{"pattern":"spot","form":"bare","history":[{"wild":1}]},{"pattern":"spot","form":"legs","history":[]},{"pattern":"spot","form":"part","history":[{"slip":[1,"Sorrel"]}]},{"pattern":"spot","form":"bare","history":[{"wild":2}]}],"carried":[{"pattern":"zigzag","form":"bare","history":[{"wild":1}]},{"pattern":"zigzag","form":"legs","history":[]},{"pattern":"zigzag","form":"bare","history":[{"wild":2}]},{"pattern":"wave","form":"bare","history":[{"wild":1}]},{"pattern":"wave","form":"legs","history":[]},{"pattern":"wave","form":"bare","history":[{"wild":2}]},{"pattern":"spot","form":"legs","history":[]}]}},{"breed":"long_train","caterpillar":{"id":283,"name":"Heather 7","birth":{"brood":71,"worn_from":"Clove 7","carried_from":"Mote 6"},"worn":[{"pattern":"zigzag","form":"bare","history":[{"wild":1}]},{"pattern":"zigzag","form":"legs","history":[]},{"pattern":"zigzag","form":"legs","history":[{"slip":[54,"Medlar 5"]}]},{"pattern":"zigzag","form":"bare","history":[{"wild":2}]},{"pattern":"wave","form":"bare","history":[{"wild":1}]},{"pattern":"wave","form":"legs","history":[]},{"pattern":"wave","form":"legs","history":[{"slip":[21,"Mote 2"]}]},{"pattern":"wave","form":"legs","history":[{"slip":[50,"Heather 5"]}]},{"pattern":"wave","form":"legs","history":[{"slip":[27,"Woad"]}]},{"pattern":"wave","form":"bare","history":[{"wild":2}]},{"pattern":"spot","form":"bare","history":[{"wild":1}]},{"pattern":"spot","form":"part","history":[]},{"pattern":"spot","form":"bud","history":[{"slip":[70,"Lupin 6"]}]},{"pattern":"spot","form":"part","history":[{"slip":[1,"Sorrel"]}]},{"pattern":"spot","form":"legs","history":[{"slip":[1,"Sorrel"]},{"slip":[14,"Bobbin 2"]}]},{"pattern":"spot","form":"bare","history":[{"wild":2}]}],"carried":[{"pattern":"zigzag","form":"bare","history":[{"wild":1}]},{"pattern":"zigzag","form":"legs","history":[]},{"pattern":"zigzag","form":"bare","history":[{"wild":2}]},{"pattern":"wave","form":"bare","history":[{"wild":1}]},{"pattern":"wave","form":"legs","history":[]},{"pattern":"wave","form":"legs","history":[{"slip":[50,"Heather 5"]}]},{"pattern":"wave","form":"legs","history":[{"slip":[49,"Echo 2"]}]},{"pattern":"wave","form":"bare","history":[{"wild":2}]},{"pattern":"spot","form":"bare","history":[{"wild":1}]},{"pattern":"spot","form":"bud","history":[]},{"pattern":"spot","form":"legs","history":[{"slip":[1,"Sorrel"]}]},{"pattern":"spot","form":"legs","history":[{"slip":[1,"Sorrel"]},{"slip":[14,"Bobbin 2"]}]},{"pattern":"spot","form":"bare","history":[{"wild":2}]}]}},{"breed":"paddler","caterpillar":{"id":318,"name":"Nib 8","birth":{"brood":79,"worn_from":"Teasel 8","carried_from":"Quince 8"},"worn":[{"pattern":"zigzag","form":"bare","history":[{"wild":1}]},{"pattern":"zigzag","form":"legs","history":[]},{"pattern":"zigzag","form":"bud","history":[{"slip":[54,"Medlar 5"]}]},{"pattern":"zigzag","form":"bare","history":[{"wild":2}]},{"pattern":"wave","form":"bare","history":[{"wild":1}]},{"pattern":"wave","form":"legs","history":[]},{"pattern":"wave","form":"part","history":[{"slip":[21,"Mote 2"]}]},{"pattern":"wave","form":"legs","history":[{"slip":[77,"Vetch 3"]}]},{"pattern":"wave","form":"bare","history":[{"wild":2}]},{"pattern":"spot","form":"legs","history":[]}],"carried":[{"pattern":"zigzag","form":"bare","history":[{"wild":1}]},{"pattern":"zigzag","form":"legs","history":[]},{"pattern":"zigzag","form":"legs","history":[{"slip":[54,"Medlar 5"]}]},{"pattern":"zigzag","form":"bare","history":[{"wild":2}]},{"pattern":"wave","form":"bare","history":[{"wild":1}]},{"pattern":"wave","form":"legs","history":[{"slip":[50,"Heather 5"]}]},{"pattern":"wave","form":"legs","history":[{"slip":[50,"Heather 5"]},{"slip":[72,"Heather 7"]}]},{"pattern":"wave","form":"legs","history":[{"slip":[49,"Echo 2"]}]},{"pattern":"wave","form":"bare","history":[{"wild":2}]},{"pattern":"spot","form":"bare","history":[{"wild":1}]},{"pattern":"spot","form":"bud","history":[]},{"pattern":"spot","form":"legs","history":[{"slip":[1,"Sorrel"]}]},{"pattern":"spot","form":"legs","history":[{"slip":[1,"Sorrel"]},{"slip":[14,"Bobbin 2"]}]},{"pattern":"spot","form":"bare","history":[{"wild":2}]}]}}]}
