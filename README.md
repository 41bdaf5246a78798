# Signal Cabinet File History

An HTTP service that keeps traffic signal settings files from repair visits, and finds unexplained
changes between what one technician left and the next one found.
