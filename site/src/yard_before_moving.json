{"troupe":{"limbs":[{"name":{"pattern":"old_stick","edition":1},"story":[{"day":1,"wearer":"mossop","event":"grew"},{"day":1,"wearer":"mossop","event":{"soaked_up":"calm"}},{"day":1,"wearer":"mossop","event":{"soaked_up":"calm"}}]},{"name":{"pattern":"mitten","edition":1},"story":[{"day":1,"wearer":"mossop","event":"grew"},{"day":1,"wearer":"mossop","event":{"soaked_up":"calm"}},{"day":1,"wearer":"mossop","event":{"soaked_up":"calm"}},{"day":1,"wearer":"mossop","event":{"learned":["dig",2]}},{"day":1,"wearer":"mossop","event":{"soaked_up":"calm"}},{"day":1,"wearer":"mossop","event":{"learned":["dig",2]}},{"day":1,"wearer":"mossop","event":{"soaked_up":"calm"}},{"day":1,"wearer":"mossop","event":{"learned":["dig",2]}},{"day":1,"wearer":"mossop","event":{"soaked_up":"calm"}},{"day":1,"wearer":"mossop","event":{"soaked_up":"calm"}},{"day":1,"wearer":"brack","event":{"lent":["mossop",{"pattern":"pinch","edition":1}]}},{"day":1,"wearer":"brack","event":{"dreamed":"first"}},{"day":1,"wearer":"brack","event":{"soaked_up":"cheery"}}]},{"name":{"pattern":"muffin","edition":1},"story":[{"day":1,"wearer":"mossop","event":"grew"},{"day":1,"wearer":"mossop","event":{"soaked_up":"cheery"}},{"day":1,"wearer":"mossop","event":{"soaked_up":"cheery"}}]},{"name":{"pattern":"welly","edition":1},"story":[{"day":1,"wearer":"mossop","event":"grew"},{"day":1,"wearer":"mossop","event":{"soaked_up":"calm"}},{"day":1,"wearer":"mossop","event":{"soaked_up":"calm"}}]},{"name":{"pattern":"flit","edition":1},"story":[{"day":1,"wearer":"tansy","event":"grew"},{"day":1,"wearer":"tansy","event":{"soaked_up":"cheery"}},{"day":1,"wearer":"tansy","event":{"soaked_up":"cheery"}},{"day":1,"wearer":"tansy","event":{"soaked_up":"cheery"}},{"day":1,"wearer":"odo","event":{"arrived":["tansy","comfort",{"pattern":"flop","edition":1}]}},{"day":1,"wearer":"odo","event":{"soaked_up":"cheery"}},{"day":1,"wearer":"tansy","event":{"arrived":["odo","hello",{"pattern":"flop","edition":1}]}},{"day":1,"wearer":"tansy","event":{"soaked_up":"cheery"}},{"day":1,"wearer":"odo","event":{"arrived":["tansy","comfort",{"pattern":"flop","edition":1}]}}]},{"name":{"pattern":"snip","edition":1},"story":[{"day":1,"wearer":"tansy","event":"grew"},{"day":1,"wearer":"tansy","event":{"soaked_up":"grumpy"}},{"day":1,"wearer":"tansy","event":{"soaked_up":"grumpy"}}]},{"name":{"pattern":"tiptoe","edition":1},"story":[{"day":1,"wearer":"tansy","event":"grew"},{"day":1,"wearer":"tansy","event":{"soaked_up":"cheery"}},{"day":1,"wearer":"tansy","event":{"soaked_up":"cheery"}}]},{"name":{"pattern":"lanky","edition":1},"story":[{"day":1,"wearer":"tansy","event":"grew"},{"day":1,"wearer":"tansy","event":{"soaked_up":"calm"}},{"day":1,"wearer":"tansy","event":{"soaked_up":"calm"}}]},{"name":{"pattern":"noodle","edition":1},"story":[{"day":1,"wearer":"odo","event":"grew"},{"day":1,"wearer":"odo","event":{"soaked_up":"calm"}},{"day":1,"wearer":"odo","event":{"soaked_up":"calm"}}]},{"name":{"pattern":"drizzle","edition":1},"story":[{"day":1,"wearer":"odo","event":"grew"},{"day":1,"wearer":"odo","event":{"soaked_up":"glum"}},{"day":1,"wearer":"odo","event":{"soaked_up":"glum"}}]},{"name":{"pattern":"flip","edition":1},"story":[{"day":1,"wearer":"odo","event":"grew"},{"day":1,"wearer":"odo","event":{"soaked_up":"cheery"}},{"day":1,"wearer":"odo","event":{"soaked_up":"cheery"}}]},{"name":{"pattern":"flop","edition":1},"story":[{"day":1,"wearer":"odo","event":"grew"},{"day":1,"wearer":"odo","event":{"soaked_up":"glum"}},{"day":1,"wearer":"odo","event":{"soaked_up":"glum"}},{"day":1,"wearer":"odo","event":{"soaked_up":"glum"}},{"day":1,"wearer":"tansy","event":{"arrived":["odo","comfort",{"pattern":"flit","edition":1}]}},{"day":1,"wearer":"tansy","event":{"soaked_up":"cheery"}},{"day":1,"wearer":"odo","event":{"arrived":["tansy","hello",{"pattern":"flit","edition":1}]}},{"day":1,"wearer":"odo","event":{"soaked_up":"glum"}},{"day":1,"wearer":"tansy","event":{"arrived":["odo","comfort",{"pattern":"flit","edition":1}]}}]},{"name":{"pattern":"pinch","edition":1},"story":[{"day":1,"wearer":"brack","event":"grew"},{"day":1,"wearer":"brack","event":{"soaked_up":"grumpy"}},{"day":1,"wearer":"brack","event":{"soaked_up":"grumpy"}},{"day":1,"wearer":"brack","event":{"soaked_up":"grumpy"}},{"day":1,"wearer":"mossop","event":{"stood_in":["brack",{"pattern":"mitten","edition":1}]}}]},{"name":{"pattern":"knuckles","edition":1},"story":[{"day":1,"wearer":"brack","event":"grew"},{"day":1,"wearer":"brack","event":{"soaked_up":"grumpy"}},{"day":1,"wearer":"brack","event":{"soaked_up":"grumpy"}}]},{"name":{"pattern":"clip","edition":1},"story":[{"day":1,"wearer":"brack","event":"grew"},{"day":1,"wearer":"brack","event":{"soaked_up":"calm"}},{"day":1,"wearer":"brack","event":{"soaked_up":"calm"}}]},{"name":{"pattern":"clop","edition":1},"story":[{"day":1,"wearer":"brack","event":"grew"},{"day":1,"wearer":"brack","event":{"soaked_up":"grumpy"}},{"day":1,"wearer":"brack","event":{"soaked_up":"grumpy"}}]},{"name":{"pattern":"dainty","edition":1},"story":[{"day":1,"wearer":"wimple","event":"grew"},{"day":1,"wearer":"wimple","event":{"soaked_up":"cheery"}},{"day":1,"wearer":"wimple","event":{"soaked_up":"cheery"}}]},{"name":{"pattern":"sigh","edition":1},"story":[{"day":1,"wearer":"wimple","event":"grew"},{"day":1,"wearer":"wimple","event":{"soaked_up":"glum"}},{"day":1,"wearer":"wimple","event":{"soaked_up":"glum"}}]},{"name":{"pattern":"boing","edition":1},"story":[{"day":1,"wearer":"wimple","event":"grew"},{"day":1,"wearer":"wimple","event":{"soaked_up":"cheery"}},{"day":1,"wearer":"wimple","event":{"soaked_up":"cheery"}}]},{"name":{"pattern":"stomp","edition":1},"story":[{"day":1,"wearer":"wimple","event":"grew"},{"day":1,"wearer":"wimple","event":{"soaked_up":"calm"}},{"day":1,"wearer":"wimple","event":{"soaked_up":"calm"}}]},{"name":{"pattern":"flop","edition":2},"story":[{"day":1,"wearer":"odo","event":"grew"},{"day":1,"wearer":"odo","event":{"soaked_up":"glum"}},{"day":1,"wearer":"odo","event":{"soaked_up":"glum"}},{"day":1,"wearer":"odo","event":{"soaked_up":"glum"}},{"day":1,"wearer":"tansy","event":{"arrived":["odo","comfort",{"pattern":"flit","edition":1}]}},{"day":1,"wearer":"tansy","event":{"soaked_up":"cheery"}},{"day":1,"wearer":"odo","event":{"arrived":["tansy","hello",{"pattern":"flit","edition":1}]}},{"day":1,"wearer":"odo","event":{"soaked_up":"glum"}},{"day":1,"wearer":"tansy","event":{"arrived":["odo","comfort",{"pattern":"flit","edition":1}]}},{"day":1,"wearer":"pip","event":{"budded":["tansy",{"pattern":"flop","edition":1}]}}]},{"name":{"pattern":"snip","edition":2},"story":[{"day":1,"wearer":"tansy","event":"grew"},{"day":1,"wearer":"tansy","event":{"soaked_up":"grumpy"}},{"day":1,"wearer":"tansy","event":{"soaked_up":"grumpy"}},{"day":1,"wearer":"pip","event":{"budded":["tansy",{"pattern":"snip","edition":1}]}}]},{"name":{"pattern":"tiptoe","edition":2},"story":[{"day":1,"wearer":"tansy","event":"grew"},{"day":1,"wearer":"tansy","event":{"soaked_up":"cheery"}},{"day":1,"wearer":"tansy","event":{"soaked_up":"cheery"}},{"day":1,"wearer":"pip","event":{"budded":["tansy",{"pattern":"tiptoe","edition":1}]}}]},{"name":{"pattern":"lanky","edition":2},"story":[{"day":1,"wearer":"tansy","event":"grew"},{"day":1,"wearer":"tansy","event":{"soaked_up":"calm"}},{"day":1,"wearer":"tansy","event":{"soaked_up":"calm"}},{"day":1,"wearer":"pip","event":{"budded":["tansy",{"pattern":"lanky","edition":1}]}}]}],"places":[{"wearer":"mossop","socket":"left_arm"},{"wearer":"brack","socket":"left_arm"},{"wearer":"mossop","socket":"left_leg"},{"wearer":"mossop","socket":"right_leg"},{"wearer":"odo","socket":"right_leg"},{"wearer":"tansy","socket":"right_arm"},{"wearer":"tansy","socket":"left_leg"},{"wearer":"tansy","socket":"right_leg"},{"wearer":"odo","socket":"left_arm"},{"wearer":"odo","socket":"right_arm"},{"wearer":"odo","socket":"left_leg"},{"wearer":"tansy","socket":"left_arm"},{"wearer":"mossop","socket":"right_arm"},{"wearer":"brack","socket":"right_arm"},{"wearer":"brack","socket":"left_leg"},{"wearer":"brack","socket":"right_leg"},{"wearer":"wimple","socket":"left_arm"},{"wearer":"wimple","socket":"right_arm"},{"wearer":"wimple","socket":"left_leg"},{"wearer":"wimple","socket":"right_leg"},{"wearer":"pip","socket":"left_arm"},{"wearer":"pip","socket":"right_arm"},{"wearer":"pip","socket":"left_leg"},{"wearer":"pip","socket":"right_leg"}],"outfits":[[0,12,2,3],[11,5,6,7],[8,9,10,4],[1,13,14,15],[16,17,18,19],[20,21,22,23]]},"creatures":[{"shape":"mound","mood":"calm","belly":1,"hearts":1},{"shape":"pear","mood":"cheery","belly":1,"hearts":0},{"shape":"dome","mood":"cheery","belly":3,"hearts":2},{"shape":"block","mood":"cheery","belly":2,"hearts":0},{"shape":"drop","mood":"cheery","belly":4,"hearts":1},{"shape":"pear","mood":"cheery","belly":2,"hearts":0,"birth":{"parent":"tansy","moment":3}}],"debts":[{"from":"brack","to":"wimple","word":"sorry"}],"finds":[{"keepsake":"button","limb":{"pattern":"mitten","edition":1},"who":"mossop","day":1},{"keepsake":"teapot","limb":{"pattern":"mitten","edition":1},"who":"mossop","day":1}],"moment":9,"diary":[{"moment":0,"happening":{"traded":{"speaker":"tansy","listener":"odo","given":{"pattern":"flit","edition":1},"taken":{"pattern":"flop","edition":1},"word":"comfort","mood":"cheery","terms":"for_keeps"}}},{"moment":1,"happening":{"traded":{"speaker":"tansy","listener":"odo","given":{"pattern":"flop","edition":1},"taken":{"pattern":"flit","edition":1},"word":"hello","mood":"glum","terms":"for_keeps"}}},{"moment":2,"happening":{"traded":{"speaker":"tansy","listener":"odo","given":{"pattern":"flit","edition":1},"taken":{"pattern":"flop","edition":1},"word":"comfort","mood":"cheery","terms":"for_keeps"}}},{"moment":3,"happening":{"budded":["tansy","pip"]}},{"moment":4,"happening":{"worked":{"who":"mossop","limb":{"pattern":"mitten","edition":1},"chore":"dig","points":2,"practice":2,"found":"button"}}},{"moment":5,"happening":{"worked":{"who":"mossop","limb":{"pattern":"mitten","edition":1},"chore":"dig","points":2,"practice":4}}},{"moment":6,"happening":{"worked":{"who":"mossop","limb":{"pattern":"mitten","edition":1},"chore":"dig","points":2,"practice":6,"found":"teapot"}}},{"moment":7,"happening":{"traded":{"speaker":"mossop","listener":"brack","given":{"pattern":"mitten","edition":1},"taken":{"pattern":"pinch","edition":1},"word":"lend","mood":"calm","terms":"loan"}}},{"moment":8,"happening":{"dreamed":{"dream":{"who":"brack","turn":"first"},"limb":{"pattern":"mitten","edition":1},"lender":"mossop","moment":8}}}],"loans":[{"lender":"mossop","borrower":"brack","lent":1,"stand_in":12,"moment":7}],"pennants":[{"dream":{"who":"brack","turn":"first"},"limb":{"pattern":"mitten","edition":1},"lender":"mossop","moment":8}]}
