{"troupe":{"limbs":[{"name":{"pattern":"old_stick","edition":1},"story":[{"day":1,"wearer":"mossop","event":"grew"},{"day":1,"wearer":"mossop","event":{"soaked_up":"calm"}},{"day":1,"wearer":"mossop","event":{"soaked_up":"calm"}},{"day":1,"wearer":"mossop","event":{"learned":["dig",2]}},{"day":1,"wearer":"mossop","event":{"soaked_up":"calm"}},{"day":1,"wearer":"mossop","event":{"learned":["dig",2]}},{"day":1,"wearer":"mossop","event":{"soaked_up":"calm"}},{"day":2,"wearer":"mossop","event":{"learned":["dig",2]}},{"day":2,"wearer":"mossop","event":{"soaked_up":"calm"}},{"day":3,"wearer":"mossop","event":{"soaked_up":"grumpy"}},{"day":3,"wearer":"tansy","event":{"arrived":["mossop","hello",{"pattern":"noodle","edition":1}]}},{"day":3,"wearer":"tansy","event":{"learned":["dig",1]}},{"day":3,"wearer":"tansy","event":{"soaked_up":"cheery"}},{"day":3,"wearer":"tansy","event":{"learned":["dig",1]}},{"day":3,"wearer":"tansy","event":{"soaked_up":"cheery"}},{"day":3,"wearer":"tansy","event":{"learned":["dig",1]}},{"day":3,"wearer":"tansy","event":{"soaked_up":"cheery"}}]},{"name":{"pattern":"mitten","edition":1},"story":[{"day":1,"wearer":"mossop","event":"grew"},{"day":1,"wearer":"mossop","event":{"soaked_up":"calm"}},{"day":1,"wearer":"mossop","event":{"soaked_up":"calm"}},{"day":1,"wearer":"mossop","event":{"learned":["climb",1]}},{"day":1,"wearer":"mossop","event":{"soaked_up":"calm"}},{"day":1,"wearer":"mossop","event":{"soaked_up":"cheery"}},{"day":1,"wearer":"wimple","event":{"arrived":["mossop","hello",{"pattern":"clip","edition":1}]}},{"day":1,"wearer":"wimple","event":{"learned":["climb",1]}},{"day":1,"wearer":"wimple","event":{"soaked_up":"calm"}},{"day":2,"wearer":"wimple","event":{"learned":["climb",1]}},{"day":2,"wearer":"wimple","event":{"soaked_up":"calm"}},{"day":2,"wearer":"wimple","event":{"learned":["climb",1]}},{"day":2,"wearer":"wimple","event":{"soaked_up":"calm"}},{"day":4,"wearer":"wimple","event":{"soaked_up":"calm"}},{"day":4,"wearer":"mossop","event":{"arrived":["wimple","hello",{"pattern":"muffin","edition":1}]}}]},{"name":{"pattern":"muffin","edition":1},"story":[{"day":1,"wearer":"mossop","event":"grew"},{"day":1,"wearer":"mossop","event":{"soaked_up":"cheery"}},{"day":1,"wearer":"mossop","event":{"soaked_up":"cheery"}},{"day":1,"wearer":"mossop","event":{"learned":["drum",1]}},{"day":1,"wearer":"mossop","event":{"soaked_up":"calm"}},{"day":1,"wearer":"mossop","event":{"soaked_up":"grumpy"}},{"day":1,"wearer":"brack","event":{"arrived":["mossop","sorry",{"pattern":"noodle","edition":1}]}},{"day":1,"wearer":"brack","event":{"soaked_up":"cheery"}},{"day":1,"wearer":"mossop","event":{"arrived":["brack","hello",{"pattern":"noodle","edition":1}]}},{"day":2,"wearer":"mossop","event":{"learned":["drum",1]}},{"day":2,"wearer":"mossop","event":{"soaked_up":"calm"}},{"day":3,"wearer":"mossop","event":{"learned":["drum",1]}},{"day":3,"wearer":"mossop","event":{"soaked_up":"calm"}},{"day":4,"wearer":"mossop","event":{"soaked_up":"grumpy"}},{"day":4,"wearer":"wimple","event":{"arrived":["mossop","hello",{"pattern":"mitten","edition":1}]}},{"day":4,"wearer":"wimple","event":{"learned":["drum",2]}},{"day":4,"wearer":"wimple","event":{"soaked_up":"calm"}}]},{"name":{"pattern":"welly","edition":1},"story":[{"day":1,"wearer":"mossop","event":"grew"},{"day":1,"wearer":"mossop","event":{"soaked_up":"calm"}},{"day":1,"wearer":"mossop","event":{"soaked_up":"calm"}},{"day":2,"wearer":"mossop","event":{"soaked_up":"calm"}},{"day":2,"wearer":"dumpkin","event":{"arrived":["mossop","thanks",{"pattern":"lanky","edition":2}]}}]},{"name":{"pattern":"flit","edition":1},"story":[{"day":1,"wearer":"tansy","event":"grew"},{"day":1,"wearer":"tansy","event":{"soaked_up":"cheery"}},{"day":1,"wearer":"tansy","event":{"soaked_up":"cheery"}},{"day":1,"wearer":"tansy","event":{"soaked_up":"cheery"}},{"day":1,"wearer":"odo","event":{"arrived":["tansy","comfort",{"pattern":"flip","edition":1}]}},{"day":1,"wearer":"odo","event":{"soaked_up":"cheery"}},{"day":1,"wearer":"tansy","event":{"arrived":["odo","hello",{"pattern":"flip","edition":1}]}},{"day":2,"wearer":"tansy","event":{"soaked_up":"grumpy"}},{"day":2,"wearer":"mossop","event":{"arrived":["tansy","sorry",{"pattern":"noodle","edition":1}]}},{"day":4,"wearer":"mossop","event":{"soaked_up":"calm"}},{"day":4,"wearer":"brack","event":{"arrived":["mossop","thanks",{"pattern":"pinch","edition":1}]}}]},{"name":{"pattern":"snip","edition":1},"story":[{"day":1,"wearer":"tansy","event":"grew"},{"day":1,"wearer":"tansy","event":{"soaked_up":"grumpy"}},{"day":1,"wearer":"tansy","event":{"soaked_up":"grumpy"}}]},{"name":{"pattern":"tiptoe","edition":1},"story":[{"day":1,"wearer":"tansy","event":"grew"},{"day":1,"wearer":"tansy","event":{"soaked_up":"cheery"}},{"day":1,"wearer":"tansy","event":{"soaked_up":"cheery"}},{"day":3,"wearer":"tansy","event":{"soaked_up":"glum"}},{"day":3,"wearer":"odo","event":{"arrived":["tansy","comfort",{"pattern":"flip","edition":1}]}}]},{"name":{"pattern":"lanky","edition":1},"story":[{"day":1,"wearer":"tansy","event":"grew"},{"day":1,"wearer":"tansy","event":{"soaked_up":"calm"}},{"day":1,"wearer":"tansy","event":{"soaked_up":"calm"}},{"day":1,"wearer":"tansy","event":{"soaked_up":"cheery"}},{"day":1,"wearer":"wimple","event":{"arrived":["tansy","hello",{"pattern":"stomp","edition":1}]}}]},{"name":{"pattern":"noodle","edition":1},"story":[{"day":1,"wearer":"odo","event":"grew"},{"day":1,"wearer":"odo","event":{"soaked_up":"calm"}},{"day":1,"wearer":"odo","event":{"soaked_up":"calm"}},{"day":1,"wearer":"odo","event":{"soaked_up":"glum"}},{"day":1,"wearer":"brack","event":{"arrived":["odo","hello",{"pattern":"pinch","edition":1}]}},{"day":1,"wearer":"brack","event":{"soaked_up":"glum"}},{"day":1,"wearer":"mossop","event":{"arrived":["brack","sorry",{"pattern":"muffin","edition":1}]}},{"day":1,"wearer":"mossop","event":{"soaked_up":"grumpy"}},{"day":1,"wearer":"brack","event":{"arrived":["mossop","hello",{"pattern":"muffin","edition":1}]}},{"day":1,"wearer":"brack","event":{"soaked_up":"cheery"}},{"day":1,"wearer":"mossop","event":{"arrived":["brack","hello",{"pattern":"clip","edition":1}]}},{"day":2,"wearer":"mossop","event":{"soaked_up":"grumpy"}},{"day":2,"wearer":"tansy","event":{"arrived":["mossop","sorry",{"pattern":"flit","edition":1}]}},{"day":3,"wearer":"tansy","event":{"soaked_up":"cheery"}},{"day":3,"wearer":"mossop","event":{"arrived":["tansy","hello",{"pattern":"old_stick","edition":1}]}}]},{"name":{"pattern":"drizzle","edition":1},"story":[{"day":1,"wearer":"odo","event":"grew"},{"day":1,"wearer":"odo","event":{"soaked_up":"glum"}},{"day":1,"wearer":"odo","event":{"soaked_up":"glum"}}]},{"name":{"pattern":"flip","edition":1},"story":[{"day":1,"wearer":"odo","event":"grew"},{"day":1,"wearer":"odo","event":{"soaked_up":"cheery"}},{"day":1,"wearer":"odo","event":{"soaked_up":"cheery"}},{"day":1,"wearer":"odo","event":{"soaked_up":"glum"}},{"day":1,"wearer":"tansy","event":{"arrived":["odo","comfort",{"pattern":"flit","edition":1}]}},{"day":1,"wearer":"tansy","event":{"soaked_up":"cheery"}},{"day":1,"wearer":"odo","event":{"arrived":["tansy","hello",{"pattern":"flit","edition":1}]}},{"day":3,"wearer":"odo","event":{"soaked_up":"cheery"}},{"day":3,"wearer":"brack","event":{"arrived":["odo","hello",{"pattern":"muffin","edition":2}]}},{"day":3,"wearer":"brack","event":{"soaked_up":"cheery"}},{"day":3,"wearer":"odo","event":{"arrived":["brack","hello",{"pattern":"pinch","edition":1}]}},{"day":3,"wearer":"odo","event":{"soaked_up":"cheery"}},{"day":3,"wearer":"tansy","event":{"arrived":["odo","comfort",{"pattern":"tiptoe","edition":1}]}}]},{"name":{"pattern":"flop","edition":1},"story":[{"day":1,"wearer":"odo","event":"grew"},{"day":1,"wearer":"odo","event":{"soaked_up":"glum"}},{"day":1,"wearer":"odo","event":{"soaked_up":"glum"}}]},{"name":{"pattern":"pinch","edition":1},"story":[{"day":1,"wearer":"brack","event":"grew"},{"day":1,"wearer":"brack","event":{"soaked_up":"grumpy"}},{"day":1,"wearer":"brack","event":{"soaked_up":"grumpy"}},{"day":1,"wearer":"brack","event":{"soaked_up":"grumpy"}},{"day":1,"wearer":"odo","event":{"arrived":["brack","hello",{"pattern":"noodle","edition":1}]}},{"day":3,"wearer":"odo","event":{"soaked_up":"cheery"}},{"day":3,"wearer":"brack","event":{"arrived":["odo","hello",{"pattern":"flip","edition":1}]}},{"day":4,"wearer":"brack","event":{"soaked_up":"grumpy"}},{"day":4,"wearer":"mossop","event":{"arrived":["brack","thanks",{"pattern":"flit","edition":1}]}}]},{"name":{"pattern":"knuckles","edition":1},"story":[{"day":1,"wearer":"brack","event":"grew"},{"day":1,"wearer":"brack","event":{"soaked_up":"grumpy"}},{"day":1,"wearer":"brack","event":{"soaked_up":"grumpy"}}]},{"name":{"pattern":"clip","edition":1},"story":[{"day":1,"wearer":"brack","event":"grew"},{"day":1,"wearer":"brack","event":{"soaked_up":"calm"}},{"day":1,"wearer":"brack","event":{"soaked_up":"calm"}},{"day":1,"wearer":"brack","event":{"soaked_up":"grumpy"}},{"day":1,"wearer":"wimple","event":{"arrived":["brack","sorry",{"pattern":"sigh","edition":1}]}},{"day":1,"wearer":"wimple","event":{"soaked_up":"calm"}},{"day":1,"wearer":"mossop","event":{"arrived":["wimple","hello",{"pattern":"mitten","edition":1}]}},{"day":1,"wearer":"mossop","event":{"soaked_up":"calm"}},{"day":1,"wearer":"brack","event":{"arrived":["mossop","hello",{"pattern":"noodle","edition":1}]}},{"day":2,"wearer":"brack","event":{"soaked_up":"cheery"}},{"day":2,"wearer":"pip","event":{"arrived":["brack","hello",{"pattern":"muffin","edition":2}]}}]},{"name":{"pattern":"clop","edition":1},"story":[{"day":1,"wearer":"brack","event":"grew"},{"day":1,"wearer":"brack","event":{"soaked_up":"grumpy"}},{"day":1,"wearer":"brack","event":{"soaked_up":"grumpy"}}]},{"name":{"pattern":"dainty","edition":1},"story":[{"day":1,"wearer":"wimple","event":"grew"},{"day":1,"wearer":"wimple","event":{"soaked_up":"cheery"}},{"day":1,"wearer":"wimple","event":{"soaked_up":"cheery"}},{"day":2,"wearer":"wimple","event":{"soaked_up":"calm"}},{"day":2,"wearer":"pip","event":{"arrived":["wimple","hello",{"pattern":"welly","edition":2}]}},{"day":2,"wearer":"pip","event":{"soaked_up":"grumpy"}},{"day":2,"wearer":"wimple","event":{"arrived":["pip","sorry",{"pattern":"welly","edition":2}]}},{"day":3,"wearer":"wimple","event":{"soaked_up":"cheery"}},{"day":3,"wearer":"tansy","event":{"arrived":["wimple","thanks",{"pattern":"stomp","edition":1}]}}]},{"name":{"pattern":"sigh","edition":1},"story":[{"day":1,"wearer":"wimple","event":"grew"},{"day":1,"wearer":"wimple","event":{"soaked_up":"glum"}},{"day":1,"wearer":"wimple","event":{"soaked_up":"glum"}},{"day":1,"wearer":"wimple","event":{"soaked_up":"cheery"}},{"day":1,"wearer":"brack","event":{"arrived":["wimple","sorry",{"pattern":"clip","edition":1}]}}]},{"name":{"pattern":"boing","edition":1},"story":[{"day":1,"wearer":"wimple","event":"grew"},{"day":1,"wearer":"wimple","event":{"soaked_up":"cheery"}},{"day":1,"wearer":"wimple","event":{"soaked_up":"cheery"}}]},{"name":{"pattern":"stomp","edition":1},"story":[{"day":1,"wearer":"wimple","event":"grew"},{"day":1,"wearer":"wimple","event":{"soaked_up":"calm"}},{"day":1,"wearer":"wimple","event":{"soaked_up":"calm"}},{"day":1,"wearer":"wimple","event":{"soaked_up":"calm"}},{"day":1,"wearer":"tansy","event":{"arrived":["wimple","hello",{"pattern":"lanky","edition":1}]}},{"day":3,"wearer":"tansy","event":{"soaked_up":"cheery"}},{"day":3,"wearer":"wimple","event":{"arrived":["tansy","thanks",{"pattern":"dainty","edition":1}]}},{"day":3,"wearer":"wimple","event":{"soaked_up":"calm"}},{"day":3,"wearer":"nib","event":{"arrived":["wimple","thanks",{"pattern":"tiptoe","edition":2}]}},{"day":3,"wearer":"nib","event":{"soaked_up":"calm"}},{"day":3,"wearer":"wimple","event":{"arrived":["nib","sorry",{"pattern":"tiptoe","edition":2}]}}]},{"name":{"pattern":"old_stick","edition":2},"story":[{"day":1,"wearer":"mossop","event":"grew"},{"day":1,"wearer":"mossop","event":{"soaked_up":"calm"}},{"day":1,"wearer":"mossop","event":{"soaked_up":"calm"}},{"day":1,"wearer":"mossop","event":{"learned":["dig",2]}},{"day":1,"wearer":"mossop","event":{"soaked_up":"calm"}},{"day":1,"wearer":"mossop","event":{"learned":["dig",2]}},{"day":1,"wearer":"mossop","event":{"soaked_up":"calm"}},{"day":2,"wearer":"pip","event":{"budded":["mossop",{"pattern":"old_stick","edition":1}]}}]},{"name":{"pattern":"flit","edition":2},"story":[{"day":1,"wearer":"tansy","event":"grew"},{"day":1,"wearer":"tansy","event":{"soaked_up":"cheery"}},{"day":1,"wearer":"tansy","event":{"soaked_up":"cheery"}},{"day":1,"wearer":"tansy","event":{"soaked_up":"cheery"}},{"day":1,"wearer":"odo","event":{"arrived":["tansy","comfort",{"pattern":"flip","edition":1}]}},{"day":1,"wearer":"odo","event":{"soaked_up":"cheery"}},{"day":1,"wearer":"tansy","event":{"arrived":["odo","hello",{"pattern":"flip","edition":1}]}},{"day":2,"wearer":"tansy","event":{"soaked_up":"grumpy"}},{"day":2,"wearer":"mossop","event":{"arrived":["tansy","sorry",{"pattern":"noodle","edition":1}]}},{"day":2,"wearer":"pip","event":{"budded":["mossop",{"pattern":"flit","edition":1}]}}]},{"name":{"pattern":"muffin","edition":2},"story":[{"day":1,"wearer":"mossop","event":"grew"},{"day":1,"wearer":"mossop","event":{"soaked_up":"cheery"}},{"day":1,"wearer":"mossop","event":{"soaked_up":"cheery"}},{"day":1,"wearer":"mossop","event":{"learned":["drum",1]}},{"day":1,"wearer":"mossop","event":{"soaked_up":"calm"}},{"day":1,"wearer":"mossop","event":{"soaked_up":"grumpy"}},{"day":1,"wearer":"brack","event":{"arrived":["mossop","sorry",{"pattern":"noodle","edition":1}]}},{"day":1,"wearer":"brack","event":{"soaked_up":"cheery"}},{"day":1,"wearer":"mossop","event":{"arrived":["brack","hello",{"pattern":"noodle","edition":1}]}},{"day":2,"wearer":"pip","event":{"budded":["mossop",{"pattern":"muffin","edition":1}]}},{"day":2,"wearer":"pip","event":{"learned":["drum",1]}},{"day":2,"wearer":"pip","event":{"soaked_up":"cheery"}},{"day":2,"wearer":"pip","event":{"soaked_up":"calm"}},{"day":2,"wearer":"brack","event":{"arrived":["pip","hello",{"pattern":"clip","edition":1}]}},{"day":3,"wearer":"brack","event":{"soaked_up":"grumpy"}},{"day":3,"wearer":"odo","event":{"arrived":["brack","hello",{"pattern":"flip","edition":1}]}}]},{"name":{"pattern":"welly","edition":2},"story":[{"day":1,"wearer":"mossop","event":"grew"},{"day":1,"wearer":"mossop","event":{"soaked_up":"calm"}},{"day":1,"wearer":"mossop","event":{"soaked_up":"calm"}},{"day":2,"wearer":"pip","event":{"budded":["mossop",{"pattern":"welly","edition":1}]}},{"day":2,"wearer":"pip","event":{"soaked_up":"cheery"}},{"day":2,"wearer":"wimple","event":{"arrived":["pip","hello",{"pattern":"dainty","edition":1}]}},{"day":2,"wearer":"wimple","event":{"soaked_up":"cheery"}},{"day":2,"wearer":"pip","event":{"arrived":["wimple","sorry",{"pattern":"dainty","edition":1}]}},{"day":3,"wearer":"pip","event":{"soaked_up":"grumpy"}},{"day":3,"wearer":"nib","event":{"arrived":["pip","hello",{"pattern":"stomp","edition":2}]}}]},{"name":{"pattern":"noodle","edition":2},"story":[{"day":1,"wearer":"odo","event":"grew"},{"day":1,"wearer":"odo","event":{"soaked_up":"calm"}},{"day":1,"wearer":"odo","event":{"soaked_up":"calm"}},{"day":1,"wearer":"odo","event":{"soaked_up":"glum"}},{"day":1,"wearer":"brack","event":{"arrived":["odo","hello",{"pattern":"pinch","edition":1}]}},{"day":1,"wearer":"brack","event":{"soaked_up":"glum"}},{"day":1,"wearer":"mossop","event":{"arrived":["brack","sorry",{"pattern":"muffin","edition":1}]}},{"day":1,"wearer":"mossop","event":{"soaked_up":"grumpy"}},{"day":1,"wearer":"brack","event":{"arrived":["mossop","hello",{"pattern":"muffin","edition":1}]}},{"day":1,"wearer":"brack","event":{"soaked_up":"cheery"}},{"day":1,"wearer":"mossop","event":{"arrived":["brack","hello",{"pattern":"clip","edition":1}]}},{"day":2,"wearer":"mossop","event":{"soaked_up":"grumpy"}},{"day":2,"wearer":"tansy","event":{"arrived":["mossop","sorry",{"pattern":"flit","edition":1}]}},{"day":2,"wearer":"nib","event":{"budded":["tansy",{"pattern":"noodle","edition":1}]}}]},{"name":{"pattern":"snip","edition":2},"story":[{"day":1,"wearer":"tansy","event":"grew"},{"day":1,"wearer":"tansy","event":{"soaked_up":"grumpy"}},{"day":1,"wearer":"tansy","event":{"soaked_up":"grumpy"}},{"day":2,"wearer":"nib","event":{"budded":["tansy",{"pattern":"snip","edition":1}]}}]},{"name":{"pattern":"tiptoe","edition":2},"story":[{"day":1,"wearer":"tansy","event":"grew"},{"day":1,"wearer":"tansy","event":{"soaked_up":"cheery"}},{"day":1,"wearer":"tansy","event":{"soaked_up":"cheery"}},{"day":2,"wearer":"nib","event":{"budded":["tansy",{"pattern":"tiptoe","edition":1}]}},{"day":3,"wearer":"nib","event":{"soaked_up":"grumpy"}},{"day":3,"wearer":"wimple","event":{"arrived":["nib","thanks",{"pattern":"stomp","edition":1}]}},{"day":3,"wearer":"wimple","event":{"soaked_up":"grumpy"}},{"day":3,"wearer":"nib","event":{"arrived":["wimple","sorry",{"pattern":"stomp","edition":1}]}}]},{"name":{"pattern":"stomp","edition":2},"story":[{"day":1,"wearer":"wimple","event":"grew"},{"day":1,"wearer":"wimple","event":{"soaked_up":"calm"}},{"day":1,"wearer":"wimple","event":{"soaked_up":"calm"}},{"day":1,"wearer":"wimple","event":{"soaked_up":"calm"}},{"day":1,"wearer":"tansy","event":{"arrived":["wimple","hello",{"pattern":"lanky","edition":1}]}},{"day":2,"wearer":"nib","event":{"budded":["tansy",{"pattern":"stomp","edition":1}]}},{"day":3,"wearer":"nib","event":{"soaked_up":"calm"}},{"day":3,"wearer":"pip","event":{"arrived":["nib","hello",{"pattern":"welly","edition":2}]}}]},{"name":{"pattern":"dainty","edition":2},"story":[{"day":1,"wearer":"wimple","event":"grew"},{"day":1,"wearer":"wimple","event":{"soaked_up":"cheery"}},{"day":1,"wearer":"wimple","event":{"soaked_up":"cheery"}},{"day":2,"wearer":"wimple","event":{"soaked_up":"calm"}},{"day":2,"wearer":"pip","event":{"arrived":["wimple","hello",{"pattern":"welly","edition":2}]}},{"day":2,"wearer":"pip","event":{"soaked_up":"grumpy"}},{"day":2,"wearer":"wimple","event":{"arrived":["pip","sorry",{"pattern":"welly","edition":2}]}},{"day":2,"wearer":"dumpkin","event":{"budded":["wimple",{"pattern":"dainty","edition":1}]}}]},{"name":{"pattern":"mitten","edition":2},"story":[{"day":1,"wearer":"mossop","event":"grew"},{"day":1,"wearer":"mossop","event":{"soaked_up":"calm"}},{"day":1,"wearer":"mossop","event":{"soaked_up":"calm"}},{"day":1,"wearer":"mossop","event":{"learned":["climb",1]}},{"day":1,"wearer":"mossop","event":{"soaked_up":"calm"}},{"day":1,"wearer":"mossop","event":{"soaked_up":"cheery"}},{"day":1,"wearer":"wimple","event":{"arrived":["mossop","hello",{"pattern":"clip","edition":1}]}},{"day":1,"wearer":"wimple","event":{"learned":["climb",1]}},{"day":1,"wearer":"wimple","event":{"soaked_up":"calm"}},{"day":2,"wearer":"wimple","event":{"learned":["climb",1]}},{"day":2,"wearer":"wimple","event":{"soaked_up":"calm"}},{"day":2,"wearer":"wimple","event":{"learned":["climb",1]}},{"day":2,"wearer":"wimple","event":{"soaked_up":"calm"}},{"day":2,"wearer":"dumpkin","event":{"budded":["wimple",{"pattern":"mitten","edition":1}]}}]},{"name":{"pattern":"boing","edition":2},"story":[{"day":1,"wearer":"wimple","event":"grew"},{"day":1,"wearer":"wimple","event":{"soaked_up":"cheery"}},{"day":1,"wearer":"wimple","event":{"soaked_up":"cheery"}},{"day":2,"wearer":"dumpkin","event":{"budded":["wimple",{"pattern":"boing","edition":1}]}}]},{"name":{"pattern":"lanky","edition":2},"story":[{"day":1,"wearer":"tansy","event":"grew"},{"day":1,"wearer":"tansy","event":{"soaked_up":"calm"}},{"day":1,"wearer":"tansy","event":{"soaked_up":"calm"}},{"day":1,"wearer":"tansy","event":{"soaked_up":"cheery"}},{"day":1,"wearer":"wimple","event":{"arrived":["tansy","hello",{"pattern":"stomp","edition":1}]}},{"day":2,"wearer":"dumpkin","event":{"budded":["wimple",{"pattern":"lanky","edition":1}]}},{"day":2,"wearer":"dumpkin","event":{"soaked_up":"calm"}},{"day":2,"wearer":"mossop","event":{"arrived":["dumpkin","thanks",{"pattern":"welly","edition":1}]}}]},{"name":{"pattern":"stomp","edition":3},"story":[{"day":1,"wearer":"wimple","event":"grew"},{"day":1,"wearer":"wimple","event":{"soaked_up":"calm"}},{"day":1,"wearer":"wimple","event":{"soaked_up":"calm"}},{"day":1,"wearer":"wimple","event":{"soaked_up":"calm"}},{"day":1,"wearer":"tansy","event":{"arrived":["wimple","hello",{"pattern":"lanky","edition":1}]}},{"day":3,"wearer":"tansy","event":{"soaked_up":"cheery"}},{"day":3,"wearer":"wimple","event":{"arrived":["tansy","thanks",{"pattern":"dainty","edition":1}]}},{"day":3,"wearer":"wimple","event":{"soaked_up":"calm"}},{"day":3,"wearer":"nib","event":{"arrived":["wimple","thanks",{"pattern":"tiptoe","edition":2}]}},{"day":3,"wearer":"nib","event":{"soaked_up":"calm"}},{"day":3,"wearer":"wimple","event":{"arrived":["nib","sorry",{"pattern":"tiptoe","edition":2}]}},{"day":3,"wearer":"fen","event":{"budded":["wimple",{"pattern":"stomp","edition":1}]}}]},{"name":{"pattern":"mitten","edition":3},"story":[{"day":1,"wearer":"mossop","event":"grew"},{"day":1,"wearer":"mossop","event":{"soaked_up":"calm"}},{"day":1,"wearer":"mossop","event":{"soaked_up":"calm"}},{"day":1,"wearer":"mossop","event":{"learned":["climb",1]}},{"day":1,"wearer":"mossop","event":{"soaked_up":"calm"}},{"day":1,"wearer":"mossop","event":{"soaked_up":"cheery"}},{"day":1,"wearer":"wimple","event":{"arrived":["mossop","hello",{"pattern":"clip","edition":1}]}},{"day":1,"wearer":"wimple","event":{"learned":["climb",1]}},{"day":1,"wearer":"wimple","event":{"soaked_up":"calm"}},{"day":2,"wearer":"wimple","event":{"learned":["climb",1]}},{"day":2,"wearer":"wimple","event":{"soaked_up":"calm"}},{"day":2,"wearer":"wimple","event":{"learned":["climb",1]}},{"day":2,"wearer":"wimple","event":{"soaked_up":"calm"}},{"day":3,"wearer":"fen","event":{"budded":["wimple",{"pattern":"mitten","edition":1}]}}]},{"name":{"pattern":"boing","edition":3},"story":[{"day":1,"wearer":"wimple","event":"grew"},{"day":1,"wearer":"wimple","event":{"soaked_up":"cheery"}},{"day":1,"wearer":"wimple","event":{"soaked_up":"cheery"}},{"day":3,"wearer":"fen","event":{"budded":["wimple",{"pattern":"boing","edition":1}]}}]},{"name":{"pattern":"lanky","edition":3},"story":[{"day":1,"wearer":"tansy","event":"grew"},{"day":1,"wearer":"tansy","event":{"soaked_up":"calm"}},{"day":1,"wearer":"tansy","event":{"soaked_up":"calm"}},{"day":1,"wearer":"tansy","event":{"soaked_up":"cheery"}},{"day":1,"wearer":"wimple","event":{"arrived":["tansy","hello",{"pattern":"stomp","edition":1}]}},{"day":3,"wearer":"fen","event":{"budded":["wimple",{"pattern":"lanky","edition":1}]}}]},{"name":{"pattern":"flit","edition":3},"story":[{"day":1,"wearer":"tansy","event":"grew"},{"day":1,"wearer":"tansy","event":{"soaked_up":"cheery"}},{"day":1,"wearer":"tansy","event":{"soaked_up":"cheery"}},{"day":1,"wearer":"tansy","event":{"soaked_up":"cheery"}},{"day":1,"wearer":"odo","event":{"arrived":["tansy","comfort",{"pattern":"flip","edition":1}]}},{"day":1,"wearer":"odo","event":{"soaked_up":"cheery"}},{"day":1,"wearer":"tansy","event":{"arrived":["odo","hello",{"pattern":"flip","edition":1}]}},{"day":2,"wearer":"tansy","event":{"soaked_up":"grumpy"}},{"day":2,"wearer":"mossop","event":{"arrived":["tansy","sorry",{"pattern":"noodle","edition":1}]}},{"day":4,"wearer":"mossop","event":{"soaked_up":"calm"}},{"day":4,"wearer":"brack","event":{"arrived":["mossop","thanks",{"pattern":"pinch","edition":1}]}},{"day":4,"wearer":"tuppy","event":{"budded":["brack",{"pattern":"flit","edition":1}]}}]},{"name":{"pattern":"knuckles","edition":2},"story":[{"day":1,"wearer":"brack","event":"grew"},{"day":1,"wearer":"brack","event":{"soaked_up":"grumpy"}},{"day":1,"wearer":"brack","event":{"soaked_up":"grumpy"}},{"day":4,"wearer":"tuppy","event":{"budded":["brack",{"pattern":"knuckles","edition":1}]}}]},{"name":{"pattern":"sigh","edition":2},"story":[{"day":1,"wearer":"wimple","event":"grew"},{"day":1,"wearer":"wimple","event":{"soaked_up":"glum"}},{"day":1,"wearer":"wimple","event":{"soaked_up":"glum"}},{"day":1,"wearer":"wimple","event":{"soaked_up":"cheery"}},{"day":1,"wearer":"brack","event":{"arrived":["wimple","sorry",{"pattern":"clip","edition":1}]}},{"day":4,"wearer":"tuppy","event":{"budded":["brack",{"pattern":"sigh","edition":1}]}}]},{"name":{"pattern":"clop","edition":2},"story":[{"day":1,"wearer":"brack","event":"grew"},{"day":1,"wearer":"brack","event":{"soaked_up":"grumpy"}},{"day":1,"wearer":"brack","event":{"soaked_up":"grumpy"}},{"day":4,"wearer":"tuppy","event":{"budded":["brack",{"pattern":"clop","edition":1}]}}]}],"places":[{"wearer":"tansy","socket":"left_arm"},{"wearer":"mossop","socket":"left_leg"},{"wearer":"wimple","socket":"right_arm"},{"wearer":"dumpkin","socket":"right_leg"},{"wearer":"brack","socket":"left_arm"},{"wearer":"tansy","socket":"right_arm"},{"wearer":"odo","socket":"left_arm"},{"wearer":"wimple","socket":"right_leg"},{"wearer":"mossop","socket":"left_arm"},{"wearer":"odo","socket":"right_arm"},{"wearer":"tansy","socket":"left_leg"},{"wearer":"odo","socket":"right_leg"},{"wearer":"mossop","socket":"right_arm"},{"wearer":"brack","socket":"right_arm"},{"wearer":"pip","socket":"left_leg"},{"wearer":"brack","socket":"right_leg"},{"wearer":"tansy","socket":"right_leg"},{"wearer":"brack","socket":"left_leg"},{"wearer":"wimple","socket":"left_leg"},{"wearer":"wimple","socket":"left_arm"},{"wearer":"pip","socket":"left_arm"},{"wearer":"pip","socket":"right_arm"},{"wearer":"odo","socket":"left_leg"},{"wearer":"nib","socket":"right_leg"},{"wearer":"nib","socket":"left_arm"},{"wearer":"nib","socket":"right_arm"},{"wearer":"nib","socket":"left_leg"},{"wearer":"pip","socket":"right_leg"},{"wearer":"dumpkin","socket":"left_arm"},{"wearer":"dumpkin","socket":"right_arm"},{"wearer":"dumpkin","socket":"left_leg"},{"wearer":"mossop","socket":"right_leg"},{"wearer":"fen","socket":"left_arm"},{"wearer":"fen","socket":"right_arm"},{"wearer":"fen","socket":"left_leg"},{"wearer":"fen","socket":"right_leg"},{"wearer":"tuppy","socket":"left_arm"},{"wearer":"tuppy","socket":"right_arm"},{"wearer":"tuppy","socket":"left_leg"},{"wearer":"tuppy","socket":"right_leg"}],"outfits":[[8,12,1,31],[0,5,10,16],[6,9,22,11],[4,13,17,15],[19,2,18,7],[20,21,14,27],[24,25,26,23],[28,29,30,3],[32,33,34,35],[36,37,38,39]]},"creatures":[{"shape":"mound","mood":"grumpy","belly":0,"hearts":2},{"shape":"pear","mood":"grumpy","belly":0,"hearts":2},{"shape":"dome","mood":"grumpy","belly":0,"hearts":2},{"shape":"block","mood":"grumpy","belly":4,"hearts":0},{"shape":"drop","mood":"cheery","belly":4,"hearts":0},{"shape":"mound","mood":"grumpy","belly":0,"hearts":1,"birth":{"parent":"mossop","moment":18}},{"shape":"pear","mood":"grumpy","belly":0,"hearts":2,"birth":{"parent":"tansy","moment":20}},{"shape":"drop","mood":"grumpy","belly":0,"hearts":1,"birth":{"parent":"wimple","moment":25}},{"shape":"drop","mood":"calm","belly":1,"hearts":0,"birth":{"parent":"wimple","moment":44}},{"shape":"block","mood":"cheery","belly":2,"hearts":0,"birth":{"parent":"brack","moment":52}}],"debts":[{"from":"odo","to":"tansy","word":"thanks"},{"from":"wimple","to":"pip","word":"thanks"}],"finds":[{"keepsake":"button","limb":{"pattern":"old_stick","edition":1},"who":"mossop","day":1},{"keepsake":"pear","limb":{"pattern":"mitten","edition":1},"who":"mossop","day":1},{"keepsake":"snail","limb":{"pattern":"muffin","edition":1},"who":"mossop","day":1},{"keepsake":"teapot","limb":{"pattern":"old_stick","edition":1},"who":"mossop","day":2},{"keepsake":"frog","limb":{"pattern":"muffin","edition":1},"who":"wimple","day":4}],"moment":54,"diary":[{"moment":0,"happening":{"traded":{"speaker":"brack","listener":"wimple","given":{"pattern":"clip","edition":1},"taken":{"pattern":"sigh","edition":1},"word":"sorry","mood":"calm"}}},{"moment":1,"happening":{"worked":{"who":"mossop","limb":{"pattern":"old_stick","edition":1},"chore":"dig","points":2,"practice":2,"found":"button"}}},{"moment":2,"happening":{"traded":{"speaker":"odo","listener":"brack","given":{"pattern":"noodle","edition":1},"taken":{"pattern":"pinch","edition":1},"word":"hello","mood":"calm"}}},{"moment":3,"happening":{"worked":{"who":"mossop","limb":{"pattern":"mitten","edition":1},"chore":"climb","points":1,"practice":1,"found":"pear"}}},{"moment":4,"happening":{"traded":{"speaker":"tansy","listener":"odo","given":{"pattern":"flit","edition":1},"taken":{"pattern":"flip","edition":1},"word":"comfort","mood":"cheery"}}},{"moment":5,"happening":{"worked":{"who":"mossop","limb":{"pattern":"muffin","edition":1},"chore":"drum","points":1,"practice":1,"aside":{"bothered":"brack"},"found":"snail"}}},{"moment":6,"happening":{"befell":{"clouded":"brack"}}},{"moment":7,"happening":{"worked":{"who":"mossop","limb":{"pattern":"old_stick","edition":1},"chore":"dig","points":2,"practice":4}}},{"moment":8,"happening":{"traded":{"speaker":"mossop","listener":"brack","given":{"pattern":"muffin","edition":1},"taken":{"pattern":"noodle","edition":1},"word":"sorry","mood":"cheery"}}},{"moment":9,"happening":{"traded":{"speaker":"brack","listener":"mossop","given":{"pattern":"muffin","edition":1},"taken":{"pattern":"noodle","edition":1},"word":"hello","mood":"cheery"}}},{"moment":10,"happening":{"traded":{"speaker":"wimple","listener":"mossop","given":{"pattern":"clip","edition":1},"taken":{"pattern":"mitten","edition":1},"word":"hello","mood":"calm"}}},{"moment":11,"happening":{"traded":{"speaker":"tansy","listener":"wimple","given":{"pattern":"lanky","edition":1},"taken":{"pattern":"stomp","edition":1},"word":"hello","mood":"calm"}}},{"moment":12,"happening":{"worked":{"who":"wimple","limb":{"pattern":"mitten","edition":1},"chore":"climb","points":1,"practice":2}}},{"moment":13,"happening":{"traded":{"speaker":"brack","listener":"mossop","given":{"pattern":"noodle","edition":1},"taken":{"pattern":"clip","edition":1},"word":"hello","mood":"calm"}}},{"moment":14,"happening":{"befell":{"tripped":["tansy","mossop"]}}},{"moment":15,"happening":{"traded":{"speaker":"odo","listener":"tansy","given":{"pattern":"flit","edition":1},"taken":{"pattern":"flip","edition":1},"word":"hello","mood":"cheery"}}},{"moment":16,"happening":{"worked":{"who":"wimple","limb":{"pattern":"mitten","edition":1},"chore":"climb","points":1,"practice":3}}},{"moment":17,"happening":{"traded":{"speaker":"tansy","listener":"mossop","given":{"pattern":"flit","edition":1},"taken":{"pattern":"noodle","edition":1},"word":"sorry","mood":"cheery"}}},{"moment":18,"happening":{"budded":["mossop","pip"]}},{"moment":19,"happening":{"traded":{"speaker":"wimple","listener":"pip","given":{"pattern":"dainty","edition":1},"taken":{"pattern":"welly","edition":2},"word":"hello","mood":"cheery"}}},{"moment":20,"happening":{"budded":["tansy","nib"]}},{"moment":21,"happening":{"worked":{"who":"pip","limb":{"pattern":"muffin","edition":2},"chore":"drum","points":1,"practice":2}}},{"moment":22,"happening":{"worked":{"who":"wimple","limb":{"pattern":"mitten","edition":1},"chore":"climb","points":1,"practice":4,"aside":{"bothered":"pip"}}}},{"moment":23,"happening":{"befell":{"shared":["nib","wimple"]}}},{"moment":24,"happening":{"traded":{"speaker":"wimple","listener":"pip","given":{"pattern":"welly","edition":2},"taken":{"pattern":"dainty","edition":1},"word":"sorry","mood":"calm"}}},{"moment":25,"happening":{"budded":["wimple","dumpkin"]}},{"moment":26,"happening":{"befell":{"shared":["dumpkin","mossop"]}}},{"moment":27,"happening":{"traded":{"speaker":"mossop","listener":"dumpkin","given":{"pattern":"welly","edition":1},"taken":{"pattern":"lanky","edition":2},"word":"thanks","mood":"calm"}}},{"moment":28,"happening":{"worked":{"who":"mossop","limb":{"pattern":"muffin","edition":1},"chore":"drum","points":1,"practice":2}}},{"moment":29,"happening":{"traded":{"speaker":"pip","listener":"brack","given":{"pattern":"muffin","edition":2},"taken":{"pattern":"clip","edition":1},"word":"hello","mood":"cheery"}}},{"moment":30,"happening":{"worked":{"who":"mossop","limb":{"pattern":"old_stick","edition":1},"chore":"dig","points":2,"practice":6,"found":"teapot"}}},{"moment":31,"happening":{"befell":{"swayed":["brack",{"pattern":"clop","edition":1},"grumpy"]}}},{"moment":32,"happening":{"befell":{"shared":["wimple","tansy"]}}},{"moment":33,"happening":{"worked":{"who":"mossop","limb":{"pattern":"muffin","edition":1},"chore":"drum","points":1,"practice":3}}},{"moment":34,"happening":{"traded":{"speaker":"tansy","listener":"wimple","given":{"pattern":"stomp","edition":1},"taken":{"pattern":"dainty","edition":1},"word":"thanks","mood":"calm"}}},{"moment":35,"happening":{"traded":{"speaker":"tansy","listener":"mossop","given":{"pattern":"noodle","edition":1},"taken":{"pattern":"old_stick","edition":1},"word":"hello","mood":"calm"}}},{"moment":36,"happening":{"traded":{"speaker":"wimple","listener":"nib","given":{"pattern":"stomp","edition":1},"taken":{"pattern":"tiptoe","edition":2},"word":"thanks","mood":"calm"}}},{"moment":37,"happening":{"traded":{"speaker":"nib","listener":"pip","given":{"pattern":"stomp","edition":2},"taken":{"pattern":"welly","edition":2},"word":"hello","mood":"calm"}}},{"moment":38,"happening":{"worked":{"who":"tansy","limb":{"pattern":"old_stick","edition":1},"chore":"dig","points":1,"practice":7}}},{"moment":39,"happening":{"traded":{"speaker":"odo","listener":"brack","given":{"pattern":"flip","edition":1},"taken":{"pattern":"muffin","edition":2},"word":"hello","mood":"cheery"}}},{"moment":40,"happening":{"traded":{"speaker":"brack","listener":"odo","given":{"pattern":"flip","edition":1},"taken":{"pattern":"pinch","edition":1},"word":"hello","mood":"cheery"}}},{"moment":41,"happening":{"befell":{"tripped":["nib","wimple"]}}},{"moment":42,"happening":{"worked":{"who":"tansy","limb":{"pattern":"old_stick","edition":1},"chore":"dig","points":1,"practice":8}}},{"moment":43,"happening":{"traded":{"speaker":"nib","listener":"wimple","given":{"pattern":"stomp","edition":1},"taken":{"pattern":"tiptoe","edition":2},"word":"sorry","mood":"calm"}}},{"moment":44,"happening":{"budded":["wimple","fen"]}},{"moment":45,"happening":{"befell":{"clouded":"tansy"}}},{"moment":46,"happening":{"traded":{"speaker":"odo","listener":"tansy","given":{"pattern":"flip","edition":1},"taken":{"pattern":"tiptoe","edition":1},"word":"comfort","mood":"cheery"}}},{"moment":47,"happening":{"worked":{"who":"tansy","limb":{"pattern":"old_stick","edition":1},"chore":"dig","points":1,"practice":9,"aside":{"delighted":"odo"}}}},{"moment":48,"happening":{"traded":{"speaker":"wimple","listener":"mossop","given":{"pattern":"mitten","edition":1},"taken":{"pattern":"muffin","edition":1},"word":"hello","mood":"calm"}}},{"moment":49,"happening":{"befell":{"shared":["mossop","brack"]}}},{"moment":50,"happening":{"worked":{"who":"wimple","limb":{"pattern":"muffin","edition":1},"chore":"drum","points":2,"practice":5,"found":"frog"}}},{"moment":51,"happening":{"traded":{"speaker":"brack","listener":"mossop","given":{"pattern":"pinch","edition":1},"taken":{"pattern":"flit","edition":1},"word":"thanks","mood":"grumpy"}}},{"moment":52,"happening":{"budded":["brack","tuppy"]}},{"moment":53,"happening":{"befell":{"shared":["pip","wimple"]}}}]}
