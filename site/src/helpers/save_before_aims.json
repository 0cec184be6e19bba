{"adults":[{"id":5,"name":"Quince","birth":{"brood":1,"worn_from":"Sorrel","carried_from":"Burdock"},"worn":[{"pattern":"zigzag","form":"legs","history":[]},{"pattern":"wave","form":"bare","history":[{"wild":1}]},{"pattern":"wave","form":"legs","history":[]},{"pattern":"wave","form":"bare","history":[{"wild":2}]},{"pattern":"spot","form":"bare","history":[{"wild":1}]},{"pattern":"spot","form":"legs","history":[]},{"pattern":"spot","form":"legs","history":[{"slip":[1,"Sorrel"]}]},{"pattern":"spot","form":"bare","history":[{"wild":2}]}],"carried":[{"pattern":"zigzag","form":"bare","history":[{"wild":1}]},{"pattern":"zigzag","form":"bare","history":[{"wild":2}]},{"pattern":"wave","form":"bare","history":[{"wild":1}]},{"pattern":"wave","form":"legs","history":[]},{"pattern":"wave","form":"bare","history":[{"wild":2}]},{"pattern":"spot","form":"legs","history":[]}]},{"id":3,"name":"Pip","birth":{"brood":1,"worn_from":"Burdock","carried_from":"Sorrel"},"worn":[{"pattern":"zigzag","form":"bare","history":[{"wild":1}]},{"pattern":"zigzag","form":"part","history":[]},{"pattern":"zigzag","form":"legs","history":[{"slip":[1,"Burdock"]}]},{"pattern":"zigzag","form":"bare","history":[{"wild":2}]},{"pattern":"wave","form":"bare","history":[{"wild":1}]},{"pattern":"wave","form":"legs","history":[]},{"pattern":"wave","form":"bare","history":[{"wild":2}]},{"pattern":"spot","form":"legs","history":[]}],"carried":[{"pattern":"zigzag","form":"legs","history":[]},{"pattern":"wave","form":"bare","history":[{"wild":1}]},{"pattern":"wave","form":"legs","history":[]},{"pattern":"wave","form":"bare","history":[{"wild":2}]},{"pattern":"spot","form":"bare","history":[{"wild":1}]},{"pattern":"spot","form":"legs","history":[]},{"pattern":"spot","form":"legs","history":[{"slip":[1,"Sorrel"]}]},{"pattern":"spot","form":"bare","history":[{"wild":2}]}]},{"id":0,"name":"Burdock","worn":[{"pattern":"zigzag","form":"bare","history":[{"wild":1}]},{"pattern":"zigzag","form":"legs","history":[]},{"pattern":"zigzag","form":"bare","history":[{"wild":2}]},{"pattern":"wave","form":"bare","history":[{"wild":1}]},{"pattern":"wave","form":"legs","history":[]},{"pattern":"wave","form":"bare","history":[{"wild":2}]},{"pattern":"spot","form":"legs","history":[]}],"carried":[{"pattern":"zigzag","form":"bare","history":[{"wild":1}]},{"pattern":"zigzag","form":"legs","history":[]},{"pattern":"zigzag","form":"bare","history":[{"wild":2}]},{"pattern":"wave","form":"bare","history":[{"wild":1}]},{"pattern":"wave","form":"legs","history":[]},{"pattern":"wave","form":"bare","history":[{"wild":2}]},{"pattern":"spot","form":"legs","history":[]}]},{"id":1,"name":"Sorrel","worn":[{"pattern":"zigzag","form":"legs","history":[]},{"pattern":"wave","form":"bare","history":[{"wild":1}]},{"pattern":"wave","form":"legs","history":[]},{"pattern":"wave","form":"bare","history":[{"wild":2}]},{"pattern":"spot","form":"bare","history":[{"wild":1}]},{"pattern":"spot","form":"legs","history":[]},{"pattern":"spot","form":"bare","history":[{"wild":2}]}],"carried":[{"pattern":"zigzag","form":"legs","history":[]},{"pattern":"wave","form":"bare","history":[{"wild":1}]},{"pattern":"wave","form":"legs","history":[]},{"pattern":"wave","form":"bare","history":[{"wild":2}]},{"pattern":"spot","form":"bare","history":[{"wild":1}]},{"pattern":"spot","form":"legs","history":[]},{"pattern":"spot","form":"bare","history":[{"wild":2}]}]},{"id":2,"name":"Teasel","worn":[{"pattern":"zigzag","form":"bare","history":[{"wild":1}]},{"pattern":"zigzag","form":"legs","history":[]},{"pattern":"zigzag","form":"bare","history":[{"wild":2}]},{"pattern":"wave","form":"legs","history":[]},{"pattern":"spot","form":"bare","history":[{"wild":1}]},{"pattern":"spot","form":"legs","history":[]},{"pattern":"spot","form":"bare","history":[{"wild":2}]}],"carried":[{"pattern":"zigzag","form":"bare","history":[{"wild":1}]},{"pattern":"zigzag","form":"legs","history":[]},{"pattern":"zigzag","form":"bare","history":[{"wild":2}]},{"pattern":"wave","form":"legs","history":[]},{"pattern":"spot","form":"bare","history":[{"wild":1}]},{"pattern":"spot","form":"legs","history":[]},{"pattern":"spot","form":"bare","history":[{"wild":2}]}]}],"mother":{"parent":{"id":3,"name":"Pip","birth":{"brood":1,"worn_from":"Burdock","carried_from":"Sorrel"},"worn":[{"pattern":"zigzag","form":"bare","history":[{"wild":1}]},{"pattern":"zigzag","form":"part","history":[]},{"pattern":"zigzag","form":"legs","history":[{"slip":[1,"Burdock"]}]},{"pattern":"zigzag","form":"bare","history":[{"wild":2}]},{"pattern":"wave","form":"bare","history":[{"wild":1}]},{"pattern":"wave","form":"legs","history":[]},{"pattern":"wave","form":"bare","history":[{"wild":2}]},{"pattern":"spot","form":"legs","history":[]}],"carried":[{"pattern":"zigzag","form":"legs","history":[]},{"pattern":"wave","form":"bare","history":[{"wild":1}]},{"pattern":"wave","form":"legs","history":[]},{"pattern":"wave","form":"bare","history":[{"wild":2}]},{"pattern":"spot","form":"bare","history":[{"wild":1}]},{"pattern":"spot","form":"legs","history":[]},{"pattern":"spot","form":"legs","history":[{"slip":[1,"Sorrel"]}]},{"pattern":"spot","form":"bare","history":[{"wild":2}]}]},"crossing":{"top":6,"bottom":2}},"father":{"parent":{"id":1,"name":"Sorrel","worn":[{"pattern":"zigzag","form":"legs","history":[]},{"pattern":"wave","form":"bare","history":[{"wild":1}]},{"pattern":"wave","form":"legs","history":[]},{"pattern":"wave","form":"bare","history":[{"wild":2}]},{"pattern":"spot","form":"bare","history":[{"wild":1}]},{"pattern":"spot","form":"legs","history":[]},{"pattern":"spot","form":"bare","history":[{"wild":2}]}],"carried":[{"pattern":"zigzag","form":"legs","history":[]},{"pattern":"wave","form":"bare","history":[{"wild":1}]},{"pattern":"wave","form":"legs","history":[]},{"pattern":"wave","form":"bare","history":[{"wild":2}]},{"pattern":"spot","form":"bare","history":[{"wild":1}]},{"pattern":"spot","form":"legs","history":[]},{"pattern":"spot","form":"bare","history":[{"wild":2}]}]},"crossing":{"top":6,"bottom":5}},"young":[{"caterpillar":{"id":3,"name":"Pip","birth":{"brood":1,"worn_from":"Burdock","carried_from":"Sorrel"},"worn":[{"pattern":"zigzag","form":"bare","history":[{"wild":1}]},{"pattern":"zigzag","form":"part","history":[]},{"pattern":"zigzag","form":"legs","history":[{"slip":[1,"Burdock"]}]},{"pattern":"zigzag","form":"bare","history":[{"wild":2}]},{"pattern":"wave","form":"bare","history":[{"wild":1}]},{"pattern":"wave","form":"legs","history":[]},{"pattern":"wave","form":"bare","history":[{"wild":2}]},{"pattern":"spot","form":"legs","history":[]}],"carried":[{"pattern":"zigzag","form":"legs","history":[]},{"pattern":"wave","form":"bare","history":[{"wild":1}]},{"pattern":"wave","form":"legs","history":[]},{"pattern":"wave","form":"bare","history":[{"wild":2}]},{"pattern":"spot","form":"bare","history":[{"wild":1}]},{"pattern":"spot","form":"legs","history":[]},{"pattern":"spot","form":"legs","history":[{"slip":[1,"Sorrel"]}]},{"pattern":"spot","form":"bare","history":[{"wild":2}]}]},"smudged":[1,1],"is_raised":true},{"caterpillar":{"id":4,"name":"Mallow","birth":{"brood":1,"worn_from":"Burdock","carried_from":"Sorrel"},"worn":[{"pattern":"zigzag","form":"bare","history":[{"wild":1}]},{"pattern":"zigzag","form":"bare","history":[{"wild":2}]},{"pattern":"wave","form":"bare","history":[{"wild":1}]},{"pattern":"wave","form":"legs","history":[]},{"pattern":"wave","form":"bare","history":[{"wild":2}]},{"pattern":"spot","form":"legs","history":[]}],"carried":[{"pattern":"zigzag","form":"legs","history":[]},{"pattern":"wave","form":"bare","history":[{"wild":1}]},{"pattern":"wave","form":"legs","history":[]},{"pattern":"wave","form":"bare","history":[{"wild":2}]},{"pattern":"spot","form":"bare","history":[{"wild":1}]},{"pattern":"spot","form":"bare","history":[{"wild":2}]}]},"smudged":[],"is_raised":false},{"caterpillar":{"id":5,"name":"Quince","birth":{"brood":1,"worn_from":"Sorrel","carried_from":"Burdock"},"worn":[{"pattern":"zigzag","form":"legs","history":[]},{"pattern":"wave","form":"bare","history":[{"wild":1}]},{"pattern":"wave","form":"legs","history":[]},{"pattern":"wave","form":"bare","history":[{"wild":2}]},{"pattern":"spot","form":"bare","history":[{"wild":1}]},{"pattern":"spot","form":"legs","history":[]},{"pattern":"spot","form":"legs","history":[{"slip":[1,"Sorrel"]}]},{"pattern":"spot","form":"bare","history":[{"wild":2}]}],"carried":[{"pattern":"zigzag","form":"bare","history":[{"wild":1}]},{"pattern":"zigzag","form":"bare","history":[{"wild":2}]},{"pattern":"wave","form":"bare","history":[{"wild":1}]},{"pattern":"wave","form":"legs","history":[]},{"pattern":"wave","form":"bare","history":[{"wild":2}]},{"pattern":"spot","form":"legs","history":[]}]},"smudged":[],"is_raised":true},{"caterpillar":{"id":6,"name":"Tansy","birth":{"brood":1,"worn_from":"Sorrel","carried_from":"Burdock"},"worn":[{"pattern":"zigzag","form":"legs","history":[]},{"pattern":"wave","form":"bare","history":[{"wild":1}]},{"pattern":"wave","form":"legs","history":[]},{"pattern":"wave","form":"bare","history":[{"wild":2}]},{"pattern":"spot","form":"bare","history":[{"wild":1}]},{"pattern":"spot","form":"bare","history":[{"wild":2}]}],"carried":[{"pattern":"zigzag","form":"bare","history":[{"wild":1}]},{"pattern":"zigzag","form":"legs","history":[]},{"pattern":"zigzag","form":"legs","history":[{"slip":[1,"Burdock"]}]},{"pattern":"zigzag","form":"bare","history":[{"wild":2}]},{"pattern":"wave","form":"bare","history":[{"wild":1}]},{"pattern":"wave","form":"legs","history":[]},{"pattern":"wave","form":"bare","history":[{"wild":2}]},{"pattern":"spot","form":"legs","history":[]}]},"smudged":[],"is_raised":false}],"broods":1,"finds":[{"breed":"unicorn","caterpillar":{"id":3,"name":"Pip","birth":{"brood":1,"worn_from":"Burdock","carried_from":"Sorrel"},"worn":[{"pattern":"zigzag","form":"bare","history":[{"wild":1}]},{"pattern":"zigzag","form":"part","history":[]},{"pattern":"zigzag","form":"legs","history":[{"slip":[1,"Burdock"]}]},{"pattern":"zigzag","form":"bare","history":[{"wild":2}]},{"pattern":"wave","form":"bare","history":[{"wild":1}]},{"pattern":"wave","form":"legs","history":[]},{"pattern":"wave","form":"bare","history":[{"wild":2}]},{"pattern":"spot","form":"legs","history":[]}],"carried":[{"pattern":"zigzag","form":"legs","history":[]},{"pattern":"wave","form":"bare","history":[{"wild":1}]},{"pattern":"wave","form":"legs","history":[]},{"pattern":"wave","form":"bare","history":[{"wild":2}]},{"pattern":"spot","form":"bare","history":[{"wild":1}]},{"pattern":"spot","form":"legs","history":[]},{"pattern":"spot","form":"legs","history":[{"slip":[1,"Sorrel"]}]},{"pattern":"spot","form":"bare","history":[{"wild":2}]}]}},{"breed":"spare_boots","caterpillar":{"id":5,"name":"Quince","birth":{"brood":1,"worn_from":"Sorrel","carried_from":"Burdock"},"worn":[{"pattern":"zigzag","form":"legs","history":[]},{"pattern":"wave","form":"bare","history":[{"wild":1}]},{"pattern":"wave","form":"legs","history":[]},{"pattern":"wave","form":"bare","history":[{"wild":2}]},{"pattern":"spot","form":"bare","history":[{"wild":1}]},{"pattern":"spot","form":"legs","history":[]},{"pattern":"spot","form":"legs","history":[{"slip":[1,"Sorrel"]}]},{"pattern":"spot","form":"bare","history":[{"wild":2}]}],"carried":[{"pattern":"zigzag","form":"bare","history":[{"wild":1}]},{"pattern":"zigzag","form":"bare","history":[{"wild":2}]},{"pattern":"wave","form":"bare","history":[{"wild":1}]},{"pattern":"wave","form":"legs","history":[]},{"pattern":"wave","form":"bare","history":[{"wild":2}]},{"pattern":"spot","form":"legs","history":[]}]}}]}
