node 1: job 7 ada queued 0s (page 0 v1, read from the page file)
node 2: job 7 ada running 0s (page 0 v2, passed by node 1)
node 3: job 7 ada running 40s (page 0 v3, passed by node 2)
node 1: job 7 ada running 42s (page 0 v4, passed by node 3)
node 1: logged 1 change
node 2: job 105 bob queued 0s (page 1 v1, read from the page file)
node 3: job 105 bob running 0s (page 1 v2, passed by node 2)
crash: 1 change never logged; newest copies: 1 on living nodes, 0 in the page file, 1 lost (page 0)
refused: page 0 is waiting for recovery
node 2: job 105 bob queued 0s (page 1 v1)
recovery: page 0 rebuilt to v4, from v2 on node 2 and logs 1 3
node 2: 0 pages left to recover
node 2: job 7 ada done 42s (page 0 v5)
