{"adults":[{"id":3,"name":"Pip","birth":{"brood":1,"worn_from":"Burdock","carried_from":"Sorrel"},"worn":[{"pattern":"zigzag","form":"bare","history":[{"wild":1}]},{"pattern":"zigzag","form":"legs","history":[]},{"pattern":"zigzag","form":"legs","history":[{"slip":[1,"Burdock"]}]},{"pattern":"zigzag","form":"bare","history":[{"wild":2}]},{"pattern":"wave","form":"bare","history":[{"wild":1}]},{"pattern":"wave","form":"legs","history":[]},{"pattern":"wave","form":"bare","history":[{"wild":2}]},{"pattern":"spot","form":"legs","history":[]}],"carried":[{"pattern":"zigzag","form":"legs","history":[]},{"pattern":"wave","form":"bare","history":[{"wild":1}]},{"pattern":"wave","form":"legs","history":[]},{"pattern":"wave","form":"bare","history":[{"wild":2}]},{"pattern":"spot","form":"bare","history":[{"wild":1}]},{"pattern":"spot","form":"legs","history":[]},{"pattern":"spot","form":"legs","history":[{"slip":[1,"Sorrel"]}]},{"pattern":"spot","form":"bare","history":[{"wild":2}]}]},{"id":0,"name":"Burdock","worn":[{"pattern":"zigzag","form":"bare","history":[{"wild":1}]},{"pattern":"zigzag","form":"legs","history":[]},{"pattern":"zigzag","form":"bare","history":[{"wild":2}]},{"pattern":"wave","form":"bare","history":[{"wild":1}]},{"pattern":"wave","form":"legs","history":[]},{"pattern":"wave","form":"bare","history":[{"wild":2}]},{"pattern":"spot","form":"legs","history":[]}],"carried":[{"pattern":"zigzag","form":"bare","history":[{"wild":1}]},{"pattern":"zigzag","form":"legs","history":[]},{"pattern":"zigzag","form":"bare","history":[{"wild":2}]},{"pattern":"wave","form":"bare","history":[{"wild":1}]},{"pattern":"wave","form":"legs","history":[]},{"pattern":"wave","form":"bare","history":[{"wild":2}]},{"pattern":"spot","form":"legs","history":[]}]},{"id":1,"name":"Sorrel","worn":[{"pattern":"zigzag","form":"legs","history":[]},{"pattern":"wave","form":"bare","history":[{"wild":1}]},{"pattern":"wave","form":"legs","history":[]},{"pattern":"wave","form":"bare","history":[{"wild":2}]},{"pattern":"spot","form":"bare","history":[{"wild":1}]},{"pattern":"spot","form":"legs","history":[]},{"pattern":"spot","form":"bare","history":[{"wild":2}]}],"carried":[{"pattern":"zigzag","form":"legs","history":[]},{"pattern":"wave","form":"bare","history":[{"wild":1}]},{"pattern":"wave","form":"legs","history":[]},{"pattern":"wave","form":"bare","history":[{"wild":2}]},{"pattern":"spot","form":"bare","history":[{"wild":1}]},{"pattern":"spot","form":"legs","history":[]},{"pattern":"spot","form":"bare","history":[{"wild":2}]}]},{"id":2,"name":"Teasel","worn":[{"pattern":"zigzag","form":"bare","history":[{"wild":1}]},{"pattern":"zigzag","form":"legs","history":[]},{"pattern":"zigzag","form":"bare","history":[{"wild":2}]},{"pattern":"wave","form":"legs","history":[]},{"pattern":"spot","form":"bare","history":[{"wild":1}]},{"pattern":"spot","form":"legs","history":[]},{"pattern":"spot","form":"bare","history":[{"wild":2}]}],"carried":[{"pattern":"zigzag","form":"bare","history":[{"wild":1}]},{"pattern":"zigzag","form":"legs","history":[]},{"pattern":"zigzag","form":"bare","history":[{"wild":2}]},{"pattern":"wave","form":"legs","history":[]},{"pattern":"spot","form":"bare","history":[{"wild":1}]},{"pattern":"spot","form":"legs","history":[]},{"pattern":"spot","form":"bare","history":[{"wild":2}]}]}],"mother":{"parent":{"id":3,"name":"Pip","birth":{"brood":1,"worn_from":"Burdock","carried_from":"Sorrel"},"worn":[{"pattern":"zigzag","form":"bare","history":[{"wild":1}]},{"pattern":"zigzag","form":"legs","history":[]},{"pattern":"zigzag","form":"legs","history":[{"slip":[1,"Burdock"]}]},{"pattern":"zigzag","form":"bare","history":[{"wild":2}]},{"pattern":"wave","form":"bare","history":[{"wild":1}]},{"pattern":"wave","form":"legs","history":[]},{"pattern":"wave","form":"bare","history":[{"wild":2}]},{"pattern":"spot","form":"legs","history":[]}],"carried":[{"pattern":"zigzag","form":"legs","history":[]},{"pattern":"wave","form":"bare","history":[{"wild":1}]},{"pattern":"wave","form":"legs","history":[]},{"pattern":"wave","form":"bare","history":[{"wild":2}]},{"pattern":"spot","form":"bare","history":[{"wild":1}]},{"pattern":"spot","form":"legs","history":[]},{"pattern":"spot","form":"legs","history":[{"slip":[1,"Sorrel"]}]},{"pattern":"spot","form":"bare","history":[{"wild":2}]}]},"crossing":{"top":5,"bottom":3}},"father":{"parent":{"id":0,"name":"Burdock","worn":[{"pattern":"zigzag","form":"bare","history":[{"wild":1}]},{"pattern":"zigzag","form":"legs","history":[]},{"pattern":"zigzag","form":"bare","history":[{"wild":2}]},{"pattern":"wave","form":"bare","history":[{"wild":1}]},{"pattern":"wave","form":"legs","history":[]},{"pattern":"wave","form":"bare","history":[{"wild":2}]},{"pattern":"spot","form":"legs","history":[]}],"carried":[{"pattern":"zigzag","form":"bare","history":[{"wild":1}]},{"pattern":"zigzag","form":"legs","history":[]},{"pattern":"zigzag","form":"bare","history":[{"wild":2}]},{"pattern":"wave","form":"bare","history":[{"wild":1}]},{"pattern":"wave","form":"legs","history":[]},{"pattern":"wave","form":"bare","history":[{"wild":2}]},{"pattern":"spot","form":"legs","history":[]}]},"crossing":{"top":1,"bottom":2}},"young":[{"caterpillar":{"id":7,"name":"Bobbin","birth":{"brood":2,"worn_from":"Pip","carried_from":"Burdock"},"worn":[{"pattern":"zigzag","form":"bare","history":[{"wild":1}]},{"pattern":"zigzag","form":"legs","history":[]},{"pattern":"zigzag","form":"legs","history":[{"slip":[1,"Burdock"]}]},{"pattern":"zigzag","form":"bare","history":[{"wild":2}]},{"pattern":"wave","form":"bare","history":[{"wild":1}]},{"pattern":"wave","form":"bare","history":[{"wild":2}]},{"pattern":"spot","form":"bare","history":[{"wild":1}]},{"pattern":"spot","form":"legs","history":[]},{"pattern":"spot","form":"legs","history":[{"slip":[1,"Sorrel"]}]},{"pattern":"spot","form":"bare","history":[{"wild":2}]}],"carried":[{"pattern":"zigzag","form":"bare","history":[{"wild":1}]},{"pattern":"zigzag","form":"bare","history":[{"wild":2}]},{"pattern":"wave","form":"bare","history":[{"wild":1}]},{"pattern":"wave","form":"legs","history":[]},{"pattern":"wave","form":"bare","history":[{"wild":2}]},{"pattern":"spot","form":"legs","history":[]}]},"smudged":[],"is_raised":false},{"caterpillar":{"id":8,"name":"Fig","birth":{"brood":2,"worn_from":"Pip","carried_from":"Burdock"},"worn":[{"pattern":"zigzag","form":"legs","history":[]},{"pattern":"wave","form":"bare","history":[{"wild":1}]},{"pattern":"wave","form":"legs","history":[]},{"pattern":"wave","form":"legs","history":[{"slip":[2,"Pip"]}]},{"pattern":"wave","form":"bare","history":[{"wild":2}]},{"pattern":"spot","form":"legs","history":[]}],"carried":[{"pattern":"zigzag","form":"bare","history":[{"wild":1}]},{"pattern":"zigzag","form":"legs","history":[]},{"pattern":"zigzag","form":"legs","history":[{"slip":[2,"Burdock"]}]},{"pattern":"zigzag","form":"bare","history":[{"wild":2}]},{"pattern":"wave","form":"bare","history":[{"wild":1}]},{"pattern":"wave","form":"legs","history":[]},{"pattern":"wave","form":"bare","history":[{"wild":2}]},{"pattern":"spot","form":"legs","history":[]}]},"smudged":[],"is_raised":false},{"caterpillar":{"id":9,"name":"Juniper","birth":{"brood":2,"worn_from":"Burdock","carried_from":"Pip"},"worn":[{"pattern":"zigzag","form":"bare","history":[{"wild":1}]},{"pattern":"zigzag","form":"bare","history":[{"wild":2}]},{"pattern":"wave","form":"bare","history":[{"wild":1}]},{"pattern":"wave","form":"legs","history":[]},{"pattern":"wave","form":"bare","history":[{"wild":2}]},{"pattern":"spot","form":"legs","history":[]}],"carried":[{"pattern":"zigzag","form":"legs","history":[]},{"pattern":"wave","form":"bare","history":[{"wild":1}]},{"pattern":"wave","form":"legs","history":[]},{"pattern":"wave","form":"legs","history":[{"slip":[2,"Pip"]}]},{"pattern":"wave","form":"bare","history":[{"wild":2}]},{"pattern":"spot","form":"legs","history":[]}]},"smudged":[],"is_raised":false},{"caterpillar":{"id":10,"name":"Nib","birth":{"brood":2,"worn_from":"Burdock","carried_from":"Pip"},"worn":[{"pattern":"zigzag","form":"bare","history":[{"wild":1}]},{"pattern":"zigzag","form":"legs","history":[]},{"pattern":"zigzag","form":"legs","history":[{"slip":[2,"Burdock"]}]},{"pattern":"zigzag","form":"bare","history":[{"wild":2}]},{"pattern":"wave","form":"bare","history":[{"wild":1}]},{"pattern":"wave","form":"legs","history":[]},{"pattern":"wave","form":"bare","history":[{"wild":2}]},{"pattern":"spot","form":"legs","history":[]}],"carried":[{"pattern":"zigzag","form":"bare","history":[{"wild":1}]},{"pattern":"zigzag","form":"legs","history":[]},{"pattern":"zigzag","form":"legs","history":[{"slip":[1,"Burdock"]}]},{"pattern":"zigzag","form":"bare","history":[{"wild":2}]},{"pattern":"wave","form":"bare","history":[{"wild":1}]},{"pattern":"wave","form":"bare","history":[{"wild":2}]},{"pattern":"spot","form":"bare","history":[{"wild":1}]},{"pattern":"spot","form":"legs","history":[]},{"pattern":"spot","form":"legs","history":[{"slip":[1,"Sorrel"]}]},{"pattern":"spot","form":"bare","history":[{"wild":2}]}]},"smudged":[],"is_raised":false}],"broods":2,"finds":[{"breed":"spare_boots","caterpillar":{"id":3,"name":"Pip","birth":{"brood":1,"worn_from":"Burdock","carried_from":"Sorrel"},"worn":[{"pattern":"zigzag","form":"bare","history":[{"wild":1}]},{"pattern":"zigzag","form":"legs","history":[]},{"pattern":"zigzag","form":"legs","history":[{"slip":[1,"Burdock"]}]},{"pattern":"zigzag","form":"bare","history":[{"wild":2}]},{"pattern":"wave","form":"bare","history":[{"wild":1}]},{"pattern":"wave","form":"legs","history":[]},{"pattern":"wave","form":"bare","history":[{"wild":2}]},{"pattern":"spot","form":"legs","history":[]}],"carried":[{"pattern":"zigzag","form":"legs","history":[]},{"pattern":"wave","form":"bare","history":[{"wild":1}]},{"pattern":"wave","form":"legs","history":[]},{"pattern":"wave","form":"bare","history":[{"wild":2}]},{"pattern":"spot","form":"bare","history":[{"wild":1}]},{"pattern":"spot","form":"legs","history":[]},{"pattern":"spot","form":"legs","history":[{"slip":[1,"Sorrel"]}]},{"pattern":"spot","form":"bare","history":[{"wild":2}]}]}}],"aim":"new_breed"}
