build v1
workflow trial: sleep 2w
at 0d start 2 trial
at 1d deploy v2
at 2d report
end 15d
